// The command line, and the exit codes.
import cli
import io
import ./commands
import ./profiles { Id }
import ./segments

// Keeps saved searches, and finds every one that a new profile satisfies.
data Options {
  store: cli.File?,  // the store's folder (default: standing-store)
  command: Command,
}

type Command =
  | init  // make an empty store
  | save(id: Id, query: Text)  // save a search, or replace the one with this id
  | load(file: cli.FileOrDash)  // save all the searches in a file, each a line of ID QUERY, or none
  | remove(ids: Ids)  // remove searches
  | list  // print each search, and the terms that it's filed under
  | preview(profiles: cli.FileOrDash?)  // print what profiles match, and record nothing
  | status  // show the store's files and totals

type Ids = List<Id> where it.size > 0

Options is cli.Cli { store as "-s --store DIR", command as "COMMAND" }

const input_refused = 1
const file_failed = 3

fn run(options: Options) -> u8 {
  folder: Path = if options.store is some(named) { named.path() } else { "standing-store" }
  match options.command {
    :init => commands.init(folder)
    :save(id, query) => commands.save(folder, id, query)
    :load(file) => commands.load(folder, file.path())
    :remove(ids) => commands.remove(folder, ids)
    :list => commands.list(folder)
    :preview(file) => commands.preview(folder, file?.path())
    :status => commands.status(folder)
  }

  0
}

fn main() -> u8 {
  options = cli.read<Options>("standing") catch e { return cli.report(e) }
  run(options) catch e {
    code: u8 = match e {
      commands.BadInput(_) | commands.RefusedProfiles(_) | segments.UnknownSearch(_) =>
        input_refused
      else => file_failed
    }

    io.report(code, "standing: {e}")
  }
}
