// The command line, and the exit codes.
import cli
import io
import ./commands
import ./ledgers
import ./match_log
import ./profiles { Id }
import ./recording
import ./search_input
import ./segments
import ./stores
import ./turns

// Keeps saved searches, and finds every one that a new profile satisfies.
data Options {
  store: cli.File?,  // the store's folder (default: standing-store)
  command: Command,
}

type Command =
  | init  // make an empty store
  | save(id: Id, query: Text)  // save a search, or replace the one with this id
  | load(file: cli.FileOrDash)  // save all the searches in a file, each a line of ID QUERY, or none
  | remove(ids: Ids)  // remove searches
  | rename(old: Id, new: Id)  // give a search another id
  | list  // print each search, and the terms that it's filed under
  | record(profiles: cli.FileOrDash?)  // match profiles, and log and print the pairs that are new
  | preview(profiles: cli.FileOrDash?)  // print what profiles match, and record nothing
  | find(query: Text)  // print the id of each profile on the board that fits a query
  | catch_up(CatchUp)  // match saved searches against the board, and log and print the new pairs
  | withdraw(ids: Ids)  // take profiles off the board
  | log(LogOptions)  // print the match log
  | merge  // merge all the segments, and file every search by the newest counts
  | status  // show the store's files and totals
  // print made-up searches or profiles
  | invent(kind: commands.Invented, count: Size, InventOptions)

data CatchUp {
  ids: List<Id>,
  all: Bool,  // catch up every search
} where all == ids.is_empty(), "give either the ids of searches or --all"

data LogOptions {
  after: Size = 0,  // leave out the matches up to this number
}

data InventOptions {
  seed: Size = 1,  // another seed gives other lines, with other ids
}

type Ids = List<Id> where it.size > 0

Options is cli.Cli { store as "-s --store DIR", command as "COMMAND" }
CatchUp is cli.Cli { ids as "ID" }
LogOptions is cli.Cli { after as "--after NUMBER" }

// No command gets around the rules for a change, for removing a table, or for adding to the log.
claim never uses stores.save except [stores.create, stores.change]

claim never uses io.remove except [
  stores.Store.remove_leftover_table,
  stores.Store.remove_strays,
  turns.Ticket.discard,
]

claim never uses match_log.Writer.add except [recording.log_new_pairs]

// Nor does any get the store's lock without waiting its turn.
claim never uses io.lock except [turns.wait_for_lock]

// Only sending a profile puts it on the board, so nothing else brings back someone who has left.
claim never uses ledgers.Ledger.keep except [recording.Recorder.log_sent]

const input_refused = 1
const file_failed = 3

fn run(options: Options) -> u8 {
  folder: Path = if options.store is some(named) { named.path() } else { "standing-store" }
  match options.command {
    :init => commands.init(folder)
    :save(id, query) => commands.save(folder, id, query)
    :load(file) => commands.load(folder, file.path())
    :remove(ids) => commands.remove(folder, ids)
    :rename(old_id, new_id) => commands.rename(folder, old_id, new_id)
    :list => commands.list(folder)
    :record(file) => commands.record(folder, file?.path())
    :preview(file) => commands.preview(folder, file?.path())
    :find(query) => commands.find(folder, query)
    :catch_up(asked) => commands.catch_up(folder, if asked.all { none } else { asked.ids })
    :withdraw(ids) => commands.withdraw(folder, ids)
    :log(log) => commands.log(folder, log.after)
    :merge => commands.merge(folder)
    :status => commands.status(folder)
    :invent(kind, count, invent) => commands.invent(kind, count, invent.seed)
  }

  0
}

fn main() -> u8 {
  options = cli.read<Options>("standing") catch e { return cli.report(e) }
  run(options) catch e {
    code: u8 = match e {
      search_input.BadInput(_) | commands.RefusedProfiles(_) => input_refused
      segments.UnknownSearch(_) | segments.IdInUse(_) | ledgers.NotOnBoard(_) => input_refused
      else => file_failed
    }

    io.report(code, "standing: {e}")
  }
}
