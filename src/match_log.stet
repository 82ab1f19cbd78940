// The match log: one file that's only added to, with a frame for each profile's new matches.
//
// The manifest says where the log ends. Anything after that is from a change that didn't finish, so
// it's never read, and a bad frame before it is always damage.
import bytes { Bytes }
import io
import ./extents
import ./profiles { Id }

// Matches are numbered from 1, in the order that they were recorded.
pub data Record { matches_before: Size, profile_id: Id, search_ids: List<Id> }
Record is Bytes { is_saved = true }

// A point between two records.
pub data Mark { at: Size = 0, match_count: Size = 0 }

// The milestones let a reader start near a match's number.
pub data State { end: Mark = Mark {}, milestones: List<Mark> = [] }

const usual_milestone_bytes = 4 << 20

pub unique type Writer { file: io.File, milestone_bytes: Size, state: State, synced_size: Size }

pub fn open(folder: Path, state: State, milestone_bytes: Size = usual_milestone_bytes) -> Writer {
  file = io.open_to_write("{folder}/matches", create: state.end.at == 0)
  size = file.size()
  if size < state.end.at { fail extents.damaged(file) }
  if size > state.end.at { file.resize(state.end.at) }

  Writer { file, milestone_bytes, state, synced_size: state.end.at }
}

// Returns where the record starts.
pub fn Writer.add(edit self, profile_id: Id, take search_ids: List<Id>) -> Size {
  // No record has a search twice.
  proved require search_ids.strictly_sorted((a, b) => a < b)

  // It only writes at the log's end, which then moves past the new record.
  claim before io.File.write_at(_, at, _) { at == old @state.end.at }
  claim if succeeds {
    result == old @state.end.at
      and @state.end.match_count == old @state.end.match_count + search_ids.size
      and any io.File.write_at(_, at, frame) returned _ { @state.end.at == at + frame.size }
  }

  start = @state.end
  if start.at - (@state.milestones.last()?.at else 0) >= @milestone_bytes {
    @state.milestones.push(start)
  }

  record = Record { matches_before: start.match_count, profile_id, search_ids }
  var frame = List<u8>()
  extents.append_frame(edit frame, record)
  @file.write_at(start.at, frame)
  @state.end = Mark {
    at: start.at + frame.size,
    match_count: start.match_count + record.search_ids.size,
  }

  start.at
}

// Returns the searches in a record that `add` wrote for this profile, in this change or an earlier.
pub fn Writer.searches_at(self, at: Size, profile_id: Id) -> List<Id> {
  record = extents.read<Record>(@file, extents.frame_at(@file, at, @state.end.at))
  if record.profile_id != profile_id { fail extents.damaged(@file) }

  record.search_ids
}

// Makes the records durable. They're part of the log once the result is in the manifest.
pub fn Writer.sync(self) -> State {
  claim if succeeds {
    result == @state and (@state.end.at == @synced_size or io.File.sync returned _)
  }

  if @state.end.at != @synced_size { @file.sync() }
  @state
}

// Returns a point that has at most this many matches before it.
pub fn State.mark_before(self, match_count: Size) -> Mark {
  claim result.match_count <= match_count
  claim result == Mark {} or @milestones.has(result)

  @milestones.last_where(mark => mark.match_count <= match_count) else Mark {}
}

// Visits the number, profile and search of each match between two points. It needs no lock, since
// nothing before the log's end ever changes.
pub fn each_match<E>(folder: Path, from: Mark, to: Mark, visit: fn(Size, Str, Str) fails E) {
  if from == to { return }

  file = io.open("{folder}/matches")
  var at = from.at, number = from.match_count
  while at < to.at {
    extent = extents.frame_at(file, at, to.at)
    record = extents.read<Record>(file, extent)
    if record.matches_before != number { fail extents.damaged(file) }

    for search_id in record.search_ids {
      number += 1
      visit(number, record.profile_id, search_id)
    }

    at = extent.end()
  }
}
