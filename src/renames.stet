// The ids that renamed searches have had. The log names a search as it was called then, so these
// tell which of its lines are that search's.
//
// A segment has a row for both ids of each rename. Of the rows for one id, the newest segment's
// counts. It outlasts a removal, since a search that's saved again keeps its pairs.
import bytes { Bytes }
import ./layout { SegmentRow }
import ./profiles { Id }
import ./tables { Table }

// A search had this id while the log grew from one size to the other. Before and after that, the id
// may have been another's.
data FormerId { id: Id, since: Size, until: Size }

// `since` is the log's size when a rename last gave this id to a search, or freed it.
data History { since: Size = 0, former_ids: List<FormerId> = [] }
History is Bytes { is_saved = true }

pub type Histories { by_id: Map<Id, History> = Map() }

// Whether the search that's now `id` was called `then` when the log had this size, and has been
// renamed since.
pub spec fn Histories.was_called(self, id: Id, then: Id, log_size: Int) -> Bool {
  @by_id.get(id) is some(history) and history.covers(then, log_size)
}

spec fn History.covers(self, id: Id, log_size: Int) -> Bool {
  any former in @former_ids { former.id == id and former.since <= log_size < former.until }
}

pub fn Histories.new() -> Histories { Histories {} }

// Returns the two rows that a rename adds.
pub fn of_rename(edit segments: [Table], old_id: Id, new_id: Id, log_size: Size) -> Histories {
  moved = look_up(edit segments, old_id).renamed(old_id, log_size)
  Histories { by_id: Map.of_pairs([(old_id, History { since: log_size }), (new_id, moved)]) }
}

fn look_up(edit segments: [Table], id: Id) -> History {
  tables.get_newest<History>(edit segments, SegmentRow.history.prefix + id) else History {}
}

fn History.renamed(self, old_id: Id, log_size: Size) -> History {
  // The search keeps all the lines that were its own, and gains just those of its time as `old_id`.
  claim result.since == log_size
  claim every id: Id {
    every at: Int {
      result.covers(id, at) == (@covers(id, at) or (id == old_id and @since <= at < log_size))
    }
  }

  // An id isn't worth keeping if nothing was logged while the search had it.
  if @since == log_size { return self }

  last = FormerId { id: old_id, since: @since, until: log_size }
  History { since: log_size, former_ids: @former_ids + [last] }
}

pub fn read_all(edit segments: [Table]) -> Histories {
  var by_id = Map<Id, History>()
  tables.each_newest<History>(edit segments, SegmentRow.history.prefix, (id, history) => {
    by_id[Id(id)] = history
  })

  Histories { by_id }
}

pub fn Histories.is_empty(self) -> Bool { @by_id.is_empty() }

pub fn Histories.write(self, edit writer: tables.Writer) {
  for id in @by_id.keys().sorted() { writer.add(SegmentRow.history.prefix + id, @by_id[id]) }
}

// Whether a profile was logged with this search before a rename. `logged` has each search id in the
// profile's entries, and where that entry is in the log.
pub fn Histories.had_pair(self, id: Id, logged: Map<Id, Size>) -> Bool {
  claim result == any then, at in logged { @was_called(id, then, at) }

  history = @by_id.get(id) else return false
  history.former_ids.any(
    former => logged.get(former.id) is some(at) and former.since <= at < former.until
  )
}
