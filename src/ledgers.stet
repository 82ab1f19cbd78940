// Ledgers are the sealed tables that remember profiles. Each has what one batch added: for each
// profile, where its new records are in the match log.
import bytes { Bytes }
import ./profiles { Id }
import ./stores { Store }
import ./tables { Table }

const profile_prefix = "p:"

// A profile that matched nothing has an entry with no offsets.
data Records { offsets: List<Size> }
Records is Bytes { is_saved = true }

// The store's ledgers, and the additions that will be its next.
pub unique type Ledger { sealed: List<Table>, added: Map<Id, List<Size>> = Map() }

pub fn open(store: Store) -> Ledger { Ledger { sealed: store.open(store.manifest.ledgers) } }

// Returns where the profile's records are in the log, or none if it has never been seen.
pub fn Ledger.records_of(edit self, id: Id) -> List<Size>? {
  var parts = List<List<Size>>()
  for edit table in @sealed {
    if table.get<Records>(profile_prefix + id) is some(records) { parts.push(records.offsets) }
  }

  if @added.get(id) is some(offsets) { parts.push(offsets) }
  if parts.is_empty() { none } else { parts.flatten() }
}

pub fn Ledger.add_profile(edit self, id: Id) { @added[id] = [] }

pub fn Ledger.add_record(edit self, id: Id, offset: Size) {
  @added.get_or_insert(id, []).push(offset)
}

// Adds the additions to the store as its newest ledger, if there are any.
pub fn Ledger.seal(self, edit store: Store) {
  if @added.is_empty() { return }

  var writer = tables.Writer()
  for id in @added.keys().sorted() {
    writer.add(profile_prefix + id, Records { offsets: @added[id] })
  }

  file = store.seal(:ledger, edit writer)
  store.manifest.ledgers.push(file)
}
