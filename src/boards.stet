// The board: the latest profile of each person, which the ledgers keep.
//
// A ledger has a row for each profile that its batches changed. Of the rows for one id, the newest
// ledger's counts.
import bytes { Bytes }
import ./layout { LedgerRow }
import ./profiles { Id, Profile, Salary }
import ./tables { Section, Table }

data Details { skills: List<Text>, salary: Salary? }

type Row = kept(Details) | withdrawn
Row is Bytes { is_saved = true }

fn row_of(profile: Profile?) -> Row {
  kept = profile else return :withdrawn
  :kept(Details { skills: kept.skills.keys(), salary: kept.salary })
}

fn Row.profile(self, id: Id) -> Profile? {
  :kept(details) = self else return none
  Profile { id, skills: Set.of(details.skills), salary: details.salary }
}

// Returns none if this person isn't on the board.
pub fn look_up(edit ledgers: [Table], id: Id) -> Profile? {
  row = try tables.get_newest<Row>(edit ledgers, LedgerRow.board.prefix + id)
  row.profile(id)
}

// Visits the profiles in the order of their ids.
pub fn each_profile<E>(edit ledgers: [Table], visit: fn(Profile) fails E) {
  tables.each_newest<Row>(edit ledgers, LedgerRow.board.prefix, (id, row) => {
    if row.profile(Id(id)) is some(profile) { visit(profile) }
  })
}

// A batch ends once it has this many rows and skills. That's about as much as `record` takes at
// once.
const usual_batch_size = 4096

// `rest` is where the next batch starts, unless this one has reached the end of the board.
pub data Batch { profiles: List<Profile>, rest: Text? }

data BatchIsFull { last_id: Text }

// Reads the first few profiles whose ids are no less than `from`.
pub fn read_batch(edit ledgers: [Table], from: Str, max_size: Size = usual_batch_size) -> Batch {
  var profiles = List<Profile>(), size = 0
  tables.each_newest<Row>(edit ledgers, LedgerRow.board.prefix, (id, row) => {
    if row.profile(Id(id)) is some(profile) {
      size += profile.skills.size
      profiles.push(profile)
    }

    size += 1
    if size >= max_size { fail BatchIsFull { last_id: id } }
  }, from) catch BatchIsFull(full) {
    // No text comes between the last id and this.
    return Batch { profiles, rest: full.last_id + "\u{0}" }
  }

  Batch { profiles, rest: none }
}

// Rows have to be added in the order of their ids. One with no profile hides the older ledgers'.
pub fn add_row(edit writer: tables.Writer, id: Id, profile: Profile?) {
  write_row(edit writer, id, row_of(profile))
}

// Writes each id's newest row. A withdrawal has to stay as long as an older ledger may have the id.
pub fn merge_rows(edit ledgers: [Table], edit writer: tables.Writer, keeps_withdrawals: Bool) {
  // Whatever the ledgers hold, each id's newest row is kept.
  claim every sections: List<Section<Row>> {
    if succeeds and tables.holds(old ledgers, LedgerRow.board.prefix, sections) {
      every section in sections {
        every id in section.keys {
          was_kept(id, tables.values_of(sections, id), keeps_withdrawals)
        }
      }
    }
  }

  // No other row is written, so what was replaced or withdrawn is gone.
  claim every sections: List<Section<Row>> {
    if succeeds and tables.holds(old ledgers, LedgerRow.board.prefix, sections) {
      every write_row(_, id, row) returned _ { tables.values_of(sections, id).last() == row }
    }
  }

  tables.each_newest<Row>(edit ledgers, LedgerRow.board.prefix, (id, row) => {
    if keeps_withdrawals or row is not :withdrawn { write_row(edit writer, id, row) }
  })

  prove every tables.visit_key<Row>(id, rows, _) returned _ {
    was_kept(id, rows, keeps_withdrawals)
  }

  prove every write_row(_, id, row) returned _ {
    any tables.visit_key<Row>(key, rows, _) returned _ { key == id and rows.last() == row }
  }

  prove every sections: List<Section<Row>> {
    if tables.holds(old ledgers, LedgerRow.board.prefix, sections) {
      tables.visited_only_as_held(sections) and every section in sections {
        every id in section.keys { tables.was_visited(sections, id) }
      }
    }
  }
}

spec fn was_kept(id: Str, rows: [Row], keeps_withdrawals: Bool) -> Bool {
  (rows.last() is some(:withdrawn) and not keeps_withdrawals)
    or any write_row(_, written, row) returned _ { written == id and rows.last() == row }
}

fn write_row(edit writer: tables.Writer, id: Str, row: Row) {
  writer.add(LedgerRow.board.prefix + id, row)
}
