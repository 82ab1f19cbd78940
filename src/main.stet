// The command line, and the exit codes.
import cli
import io
import ./commands

// Keeps saved searches, and finds every one that a new profile satisfies.
data Options {
  store: cli.File?,  // the store's folder (default: standing-store)
  command: Command,
}

type Command =
  | init    // make an empty store
  | status  // show the store's files and totals

Options is cli.Cli { store as "-s --store DIR", command as "COMMAND" }

const file_failed = 3

fn run(options: Options) -> u8 {
  folder: Path = if options.store is some(named) { named.path() } else { "standing-store" }
  match options.command {
    :init => commands.init(folder)
    :status => commands.status(folder)
  }

  0
}

fn main() -> u8 {
  options = cli.read<Options>("standing") catch e { return cli.report(e) }
  run(options) catch e { io.report(file_failed, "standing: {e}") }
}
