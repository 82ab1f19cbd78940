// Ledgers are the sealed tables that remember profiles. Each has what some batches added: their
// changes to the board, where each profile's entries are in the match log, and by how much each
// term's count went up or down. layout.stet has their keys.
import bytes { Bytes }
import ./boards
import ./layout { LedgerRow }
import ./profiles { Id, Profile }
import ./stores { Store, TableFile }
import ./tables { Section, Table }
import ./terms { Counts, Term }

// Where a profile's entries start in the log. One that matched nothing has a row with no offsets.
data LogOffsets { offsets: List<Size> }

// A term's count is the total of every ledger's, which includes what earlier versions counted.
data Count { profiles: Int }

LogOffsets is Bytes { is_saved = true }
Count is Bytes { is_saved = true }

// What the sealed ledgers have on the board for a person, and what's to take its place.
data Change { was: Profile?, now: Profile? }

// The store's ledgers, and the additions that will be its next.
pub unique type Ledger {
  files: List<TableFile> = [],
  sealed: List<Table> = [],
  added: Map<Id, List<Size>> = Map(),
  added_counts: Map<Text, Int> = Map(),  // By the term's key.
  changes: Map<Id, Change> = Map(),
}

spec fn added_count(counts: Map<Text, Int>, term: Term) -> Int { counts.get(term.key()) else 0 }

spec fn count_in(profile: Profile?, term: Term) -> Int {
  Int(profile is some(kept) and terms.has_term(kept, term))
}

spec fn includes(all: List<Size>?, part: List<Size>?) -> Bool {
  if part is some(offsets) {
    all is some(kept) and every at in offsets { kept.has(at) }
  } else {
    true
  }
}

spec fn keeps_offsets(was: Ledger, now: Ledger) -> Bool {
  every id: Id { includes(now.added.get(id), was.added.get(id)) }
}

spec fn is_next_to_ask(sealed: [Table], table: Table) -> Bool {
  sealed.get(Table.get.calls.size) is some(next) and table.name() == next.name()
}

pub fn Ledger.new() -> Ledger { Ledger {} }

// Starts a batch, with the store's ledgers as they are now and no additions. Those that it already
// has stay open, since reading a large one's directory takes longer than a batch.
pub fn Ledger.follow(edit self, store: Store) {
  files = store.manifest.ledgers
  var sealed = replace(edit @sealed, []), kept = 0
  while kept < sealed.size and @files.get(kept) == files.get(kept) { kept += 1 }
  sealed.truncate(kept)
  sealed.append(store.open(files[kept..]))
  self = Ledger { files, sealed }
}

// Returns where the profile's entries are in the log, or none if it has never been seen.
pub fn Ledger.offsets_of(edit self, id: Id) -> List<Size>? {
  // Each sealed ledger is asked, and no offset is left out, even one that isn't sealed yet.
  claim before Table.get<LogOffsets>(table, key) {
    key == LedgerRow.offsets.prefix + id and is_next_to_ask(old @sealed, table)
  }

  claim if succeeds { Table.get.calls.size == @sealed.size }
  claim if succeeds {
    every Table.get<LogOffsets>(_, _) returned found { includes(result, found?.offsets) }
  }

  claim if succeeds { includes(result, @added.get(id)) }
  claim identical(@added, old @added)

  var parts = List<List<Size>>()
  for edit table in @sealed {
    if table.get<LogOffsets>(LedgerRow.offsets.prefix + id) is some(found) {
      parts.push(found.offsets)
    }
  }

  if @added.get(id) is some(offsets) { parts.push(offsets) }
  if parts.is_empty() { none } else { parts.flatten() }
}

// Remembers an id that has never been seen, even if it matches nothing.
pub fn Ledger.add_id(edit self, id: Id) {
  proved require not @added.has(id)
  claim keeps_offsets(old self, self) and @added.has(id)

  @added[id] = []
}

// Puts the profile on the board, in place of any that has its id. An id that `is_new` to the store
// can't be there, which saves looking for it.
pub fn Ledger.keep(edit self, profile: Profile, is_new: Bool) {
  @change(profile.id, was: if is_new { none } else { @on_board(profile.id) }, now: profile)
}

// Reads from the board as the sealed ledgers have it.
pub fn Ledger.read_batch(edit self, from: Str) -> boards.Batch {
  boards.read_batch(edit @sealed, from)
}

pub data NotOnBoard { id: Text }

pub NotOnBoard is Shown {
  fn text(self) -> LogLine { "there's no profile on the board with the id {@id}" }
}

// Their offsets stay, so that no pair is logged again if they come back.
pub fn withdraw(edit store: Store, ids: Set<Id>) {
  // Nothing is sealed until each of them has been found on the board, and taken off it.
  claim before Ledger.seal(_, _) {
    every id in ids {
      (any Ledger.on_board(_, asked) returned some(_) { asked == id })
        and any Ledger.change(_, changed, _, now) returned _ { changed == id and now is none }
    }
  }

  claim before Ledger.change(_, id, _, _) { ids.has(id) }
  claim if succeeds { Ledger.seal returned _ }

  var ledger = Ledger()
  ledger.follow(store)
  for id in ids {
    profile = ledger.on_board(id) else fail NotOnBoard { id }
    ledger.change(id, was: profile, now: none)
  }

  ledger.seal(edit store)
}

fn Ledger.on_board(edit self, id: Id) -> Profile? {
  if @changes.get(id) is some(change) { change.now } else { boards.look_up(edit @sealed, id) }
}

// A profile that ends up as the sealed ledgers have it needs no row, so the store doesn't grow.
fn Ledger.change(edit self, id: Id, was: Profile?, now: Profile?) {
  // The old profile's terms stop counting, the new one's count once, and no other count changes.
  claim every term: Term {
    added_count(@added_counts, term)
      == added_count(old @added_counts, term) - count_in(was, term) + count_in(now, term)
  }

  if was is some(profile) { count_terms(edit @added_counts, profile, step: -1) }
  if now is some(profile) { count_terms(edit @added_counts, profile, step: 1) }

  sealed = if @changes.swap_remove(id) is some(earlier) { earlier.was } else { was }
  if now != sealed { @changes[id] = Change { was: sealed, now } }
}

fn count_terms(edit counts: Map<Text, Int>, profile: Profile, step: Int) {
  claim every term: Term {
    added_count(counts, term)
      == added_count(old counts, term) + (if terms.has_term(profile, term) { step } else { 0 })
  }

  own_terms = terms.of_profile(profile)
  for done, term in own_terms {
    invariant every other: Term {
      added_count(counts, other)
        == added_count(old counts, other) + (if own_terms[..done].has(other) { step } else { 0 })
    }

    // No other term shares this one's count.
    prove every other: Term { (other.key() == term.key()) == (other == term) } by {
      terms.keys_differ(other, term)
    }

    counts.get_or_insert(term.key(), 0) += step
  }
}

pub fn Ledger.add_offset(edit self, id: Id, offset: Size) {
  claim keeps_offsets(old self, self) and includes(@added.get(id), [offset])

  @added.get_or_insert(id, []).push(offset)
}

spec fn was_written(id: Str, offsets: [Size]) -> Bool {
  any tables.Writer.add<LogOffsets>(_, key, written) returned _ {
    key == LedgerRow.offsets.prefix + id and every at in offsets { written.offsets.has(at) }
  }
}

spec fn was_placed(id: Id, profile: Profile?) -> Bool {
  any boards.add_row(_, added, kept) returned _ { added == id and identical(kept, profile) }
}

// Adds the additions to the store as its newest ledger, if there are any.
pub fn Ledger.seal(self, edit store: Store) {
  // All of the new offsets are written, and the older ledgers stay.
  claim if succeeds {
    every id, offsets in @added { was_written(id, offsets) }
  }

  // So is each change to the board.
  claim if succeeds {
    every id, change in @changes { was_placed(id, change.now) }
  }

  claim if succeeds and not (@added.is_empty() and @changes.is_empty()) {
    any Store.seal(_, _, _, _) returned file {
      store.manifest.ledgers == old store.manifest.ledgers + [file]
    }
  }

  if @added.is_empty() and @changes.is_empty() { return }

  var writer = tables.Writer()
  changed_ids = @changes.keys().sorted()
  prove every id, _ in @changes { changed_ids.has(id) }
  for done, id in changed_ids {
    invariant every earlier in changed_ids[..done] {
      @changes.get(earlier) is some(change) and was_placed(earlier, change.now)
    }

    change = @changes[id]
    boards.add_row(edit writer, id, change.now)
    store.manifest.board_count += Int(change.now is not none) - Int(change.was is not none)
  }

  ids = @added.keys().sorted()
  prove every id, _ in @added { ids.has(id) }
  for done, id in ids {
    invariant every earlier in ids[..done] {
      @added.get(earlier) is some(offsets) and was_written(earlier, offsets)
    }

    writer.add(LedgerRow.offsets.prefix + id, LogOffsets { offsets: @added[id] })
  }

  prove every id, offsets in @added { was_written(id, offsets) }
  for key in @added_counts.keys().sorted() { add_count(edit writer, key, @added_counts[key]) }

  file = store.seal(:ledger, edit writer)
  store.manifest.ledgers.push(file)
}

// A count of 0 is left out, since its key would show a skill that only a former profile had.
fn add_count(edit writer: tables.Writer, term_key: Str, profiles: Int) {
  if profiles != 0 {
    writer.add(LedgerRow.count.prefix + term_key, Count { profiles })
  }
}

// Replaces the ledgers from `first` on with one.
pub fn merge(edit store: Store, first: Size) {
  // The ledgers that are dropped are the ones that are read, and the new one takes their place.
  claim before Store.open(_, files) {
    (old store).manifest.ledgers.slice(first, (old store).manifest.ledgers.size) == files
  }

  claim before Store.seal(_, _, _, _) {
    boards.merge_rows returned _ and merge_offsets returned _ and merge_counts returned _
  }

  claim before boards.merge_rows(_, _, keeps_withdrawals) { keeps_withdrawals == (first > 0) }
  claim if succeeds {
    any Store.seal(_, _, _, _) returned file {
      store.manifest.ledgers == (old store).manifest.ledgers.first_items(first) + [file]
    }
  }

  replaced = store.manifest.ledgers.split_off(first)
  var opened = store.open(replaced), writer = tables.Writer()
  boards.merge_rows(edit opened, edit writer, keeps_withdrawals: first > 0)
  merge_offsets(edit opened, edit writer)
  merge_counts(edit opened, edit writer)

  file = store.seal(:ledger, edit writer)
  store.manifest.ledgers.push(file)
}

fn merge_offsets(edit opened: [Table], edit writer: tables.Writer) {
  // Whatever the ledgers hold, every offset of every profile is written again under that profile.
  claim every sections: List<Section<LogOffsets>> {
    if succeeds and tables.holds(old opened, LedgerRow.offsets.prefix, sections) {
      every section in sections {
        every at, id in section.keys { was_written(id, section.values[at].offsets) }
      }
    }
  }

  tables.each_merged<LogOffsets>(edit opened, LedgerRow.offsets.prefix, (id, parts) => {
    writer.add(LedgerRow.offsets.prefix + id, LogOffsets {
      offsets: parts.flat_map(part => part.offsets),
    })
  })

  prove every tables.visit_key<LogOffsets>(id, parts, _) returned _ {
    every part in parts { was_written(id, part.offsets) }
  }

  prove every sections: List<Section<LogOffsets>> {
    if tables.holds(old opened, LedgerRow.offsets.prefix, sections) {
      every section in sections {
        every id in section.keys { tables.was_visited(sections, id) }
      }
    }
  }
}

fn merge_counts(edit opened: [Table], edit writer: tables.Writer) {
  // Whatever the ledgers hold, each term is written with the total of its counts, unless that's 0.
  claim every sections: List<Section<Count>> {
    if succeeds and tables.holds(old opened, LedgerRow.count.prefix, sections) {
      every section in sections {
        every key in section.keys { was_totaled(key, tables.values_of(sections, key)) }
      }
    }
  }

  tables.each_merged<Count>(edit opened, LedgerRow.count.prefix, (key, parts) => {
    add_count(edit writer, key, parts.sum(part => part.profiles))
  })

  prove every tables.visit_key<Count>(key, parts, _) returned _ { was_totaled(key, parts) }
  prove every sections: List<Section<Count>> {
    if tables.holds(old opened, LedgerRow.count.prefix, sections) {
      every section in sections {
        every key in section.keys { tables.was_visited(sections, key) }
      }
    }
  }
}

spec fn was_totaled(term_key: Str, parts: [Count]) -> Bool {
  total = parts.sum(part => part.profiles)
  total == 0 or any tables.Writer.add<Count>(_, key, count) returned _ {
    key == LedgerRow.count.prefix + term_key and count.profiles == total
  }
}

// The store's newest counts, for the terms that have been looked up.
pub unique type Census { sealed: List<Table>, pub readonly counts: Counts = Counts {} }

pub fn Census.new(store: Store) -> Census { Census { sealed: store.open(store.manifest.ledgers) } }

pub fn Census.look_up(edit self, term: Term) {
  spec is_new = not (old @counts).profiles_with.has(term)

  // The term's count is the total of what the ledgers have for it, and each of them is asked once.
  claim before Table.get<Count>(table, key) {
    key == LedgerRow.count.prefix + term.key() and is_next_to_ask(old @sealed, table)
  }

  claim if succeeds and is_new {
    Table.get.calls.size == @sealed.size
      and @counts.of(term)
        == Table.get<Count>.calls.sum(call => if call.result is some(some(count)) {
          count.profiles
        } else {
          0
        })
  }

  claim if succeeds { @counts.profiles_with.has(term) }
  claim every other: Term {
    (other == term and is_new)
      or @counts.profiles_with.get(other) == (old @counts).profiles_with.get(other)
  }

  if @counts.profiles_with.has(term) { return }

  var total = 0
  for edit table in @sealed {
    if table.get<Count>(LedgerRow.count.prefix + term.key()) is some(count) {
      total += count.profiles
    }
  }

  @counts.profiles_with[term] = Size(total)
}
