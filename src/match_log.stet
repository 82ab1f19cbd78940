// The match log: one file that's only added to, with an *entry* for each profile's new matches.
//
// The manifest says where the log ends. Anything after that is from a change that didn't finish, so
// it's never read, and a bad frame before it is always damage.
//
// Each batch ends with a *stamp*, an entry that has a random id and no matches, and the manifest
// keeps the last one. No other store or copy can write that, so a log that still ends with it
// hasn't been replaced, or rewritten up to its end. A checksum of the entries wouldn't do for an
// old store, short of reading them all.
import bytes { Bytes }
import codec
import io
import ./extents
import ./profiles { Id }

// Matches are numbered from 1, in the order that they were recorded.
pub data Entry { matches_before: Size, profile_id: Id, search_ids: List<Id> }
Entry is Bytes { is_saved = true }

// A point between two entries.
pub data Mark { at: Size = 0, match_count: Size = 0 }

// The milestones let a reader start near a match's number. `stamp` is the bytes just before the
// end, and is empty until a version that writes stamps has recorded a match.
pub data State { end: Mark = Mark {}, milestones: List<Mark> = [], stamp: List<u8> = [] }

const usual_milestone_bytes = 4 << 20

// A reader checks the stamp again each time that it has read this much.
const bytes_between_checks = 64 << 10

pub unique type Writer { file: io.File, milestone_bytes: Size, found: State, state: State }

// Fails unless the log is this store's.
pub fn check(folder: Path, state: State) {
  if state.end.at > 0 { check_stamp(io.open("{folder}/matches"), state) }
}

fn check_stamp(file: io.File, state: State) {
  claim if succeeds {
    any io.File.read_exact(_, at, size) returned some(found) {
      at + size == state.end.at and found == state.stamp
    }
  }

  if file.read_exact(state.end.at - state.stamp.size, state.stamp.size) != state.stamp {
    fail extents.damaged(file)
  }
}

pub fn open(folder: Path, state: State, milestone_bytes: Size = usual_milestone_bytes) -> Writer {
  // The log is locked and then found to be this store's, before it's cut or added to.
  claim before check_stamp(_, expected) {
    expected == state and io.File.lock(shared: false) returned _
  }

  claim before io.File.resize(_, _) { check_stamp returned _ }
  claim if succeeds { check_stamp returned _ and result.found == state }

  file = io.open_to_write("{folder}/matches", create: state.end.at == 0)

  // A copy that's made of hard links has this file, and not the store's lock. If both wrote at
  // once, one's stamp could come after the other's entries.
  file.lock()
  check_stamp(file, state)
  size = file.size()
  if size < state.end.at { fail extents.damaged(file) }
  if size > state.end.at { file.resize(state.end.at) }

  Writer { file, milestone_bytes, found: state, state }
}

// Returns where the entry starts.
pub fn Writer.add(edit self, profile_id: Id, take search_ids: List<Id>) -> Size {
  // No entry has a search twice.
  proved require search_ids.strictly_sorted((a, b) => a < b)

  // It only writes at the log's end, which then moves past the new entry.
  claim before io.File.write_at(_, at, _) { at == old @state.end.at }
  claim if succeeds {
    result == old @state.end.at
      and @state.end.match_count == old @state.end.match_count + search_ids.size
      and any io.File.write_at(_, at, frame) returned _ { @state.end.at == at + frame.size }
  }

  start = @state.end
  if start.at - (@state.milestones.last()?.at else 0) >= @milestone_bytes {
    @state.milestones.push(start)
  }

  _ = @append(profile_id, search_ids)
  start.at
}

// Returns the bytes that it wrote.
fn Writer.append(edit self, profile_id: Id, take search_ids: List<Id>) -> List<u8> {
  start = @state.end
  entry = Entry { matches_before: start.match_count, profile_id, search_ids }
  var frame = List<u8>()
  extents.append_frame(edit frame, entry)
  @file.write_at(start.at, frame)
  @state.end = Mark {
    at: start.at + frame.size,
    match_count: start.match_count + entry.search_ids.size,
  }

  frame
}

// Returns the searches in an entry that `add` wrote for this profile, in this change or an earlier.
pub fn Writer.searches_at(self, at: Size, profile_id: Id) -> List<Id> {
  entry = extents.read<Entry>(@file, extents.frame_at(@file, at, @state.end.at))
  if entry.profile_id != profile_id { fail extents.damaged(@file) }

  entry.search_ids
}

// Stamps the entries and makes them durable. They're part of the log once the result is in the
// manifest.
pub fn Writer.sync(edit self) -> State {
  claim if succeeds {
    result == @state and (@state.end.at == @found.end.at or io.File.sync returned _)
  }

  // The stamp is written before the sync, and adds no match.
  claim before io.File.write_at(_, _, _) { io.File.sync never called }
  claim if succeeds { result.end.match_count == old @state.end.match_count }
  claim if succeeds and result.end.at != @found.end.at {
    any io.File.write_at(_, at, frame) returned _ {
      result.stamp == frame and result.end.at == at + frame.size
    }
  }

  if @state.end.at == @found.end.at { return @state }

  // allow(slow-guard): it checks 32 characters, once for a batch.
  @state.stamp = @append(Id(codec.hex(Random.bytes(16))), [])
  @file.sync()

  // The new stamp mustn't vouch for a log that has been copied over this one since it was opened.
  check_stamp(@file, @found)
  @state
}

// Returns a point that has at most this many matches before it.
pub fn State.mark_before(self, match_count: Size) -> Mark {
  claim result.match_count <= match_count
  claim result == Mark {} or @milestones.has(result)

  @milestones.last_where(mark => mark.match_count <= match_count) else Mark {}
}

// Visits the number, profile and search of each match from a point to the log's end. It needs no
// lock, since this store never changes anything before that end.
pub fn each_match<E>(folder: Path, from: Mark, state: State, visit: fn(Size, Str, Str) fails E) {
  // Entries are only read in groups that are then checked against this state's stamp.
  claim never uses extents.read except [read_own_entries, visit]
  claim before read_own_entries(_, _, expected) { expected == state }

  if from == state.end { return }

  file = io.open("{folder}/matches")
  check_stamp(file, state)
  var mark = from
  while mark.at < state.end.at {
    for entry in read_own_entries(file, edit mark, state) {
      for index, search_id in entry.search_ids {
        visit(entry.matches_before + index + 1, entry.profile_id, search_id)
      }
    }
  }
}

// Reads the next few entries. Another copy may rewrite the log at any time, but it cuts the stamp
// off first. So they're this store's if the stamp is still there once they've been read.
fn read_own_entries(file: io.File, edit mark: Mark, state: State) -> List<Entry> {
  claim before read_entry(_, _, _) { check_stamp never called }
  claim if succeeds {
    any check_stamp(_, expected) returned _ { expected == state }
  }

  stop = min(mark.at + bytes_between_checks, state.end.at)
  var entries: List<Entry> = [read_entry(file, edit mark, state.end)]

  // The entries before a damaged one are still returned, and the next call reports it.
  while mark.at < stop {
    entries.push(read_entry(file, edit mark, state.end) catch _ { break })
  }

  check_stamp(file, state)
  entries
}

// Reads the entry at the mark, and moves the mark past it.
fn read_entry(file: io.File, edit mark: Mark, end: Mark) -> Entry {
  // So an entry that couldn't be read isn't passed over.
  claim if fails { mark == old mark }

  extent = extents.frame_at(file, mark.at, end.at)
  entry = extents.read<Entry>(file, extent)
  if entry.matches_before != mark.match_count { fail extents.damaged(file) }

  mark = Mark { at: extent.end(), match_count: mark.match_count + entry.search_ids.size }
  entry
}
