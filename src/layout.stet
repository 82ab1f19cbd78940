// What a store's tables hold, and the two version numbers in its files.
//
// A row's key is its kind's prefix and then an id or a term. A table is written in the order of its
// keys, so each kind's rows are written together, in the order that the kinds have here.
//
// To add a kind of row:
// 1. List it below, with a prefix that keeps its table's in rising order.
// 2. Give its value a type that `is Bytes { is_saved = true }`, and run `stet accept`.
// 3. Write it at its place in that order, in `segments.Builder.seal` or `ledgers.Ledger.seal`.
//    Those also have to count it when they decide whether there's anything to seal.
// 4. Carry it over in `segments.merge` or `ledgers.merge`, which drop any kind that they don't
//    read. If a newer row replaces an older one, read it by `tables.get_newest` and
//    `tables.each_newest`.
// 5. Raise `store_version`, and list the new version's rows in scenes/versions.tests.

// The searches have to stay first, since a list takes the nth of them to be at position n.
pub table SegmentRow | prefix: Str {
  search             | "s:"  // A `segments.Row` for an id. The newest counts.
  list               | "t:"  // A `segments.Listed` for a term. Each segment has its own.
  history            | "u:"  // A `renames.History` for an id. The newest counts.
  spelling           | "v:"  // There's just one, at `spelling_key`, and its value is an empty list.
}

pub table LedgerRow | prefix: Str {
  board             | "b:"  // A `boards.Row` for an id. The newest counts.
  offsets           | "p:"  // The `ledgers.LogOffsets` for an id. Every ledger's are joined.
  count             | "t:"  // A `ledgers.Count` for a term. Every ledger's are added up.
}

// The manifest has this number, which keeps *earlier programs* out of the whole store. Raise it for
// anything new in the files that they would pass over or misread. Those from before there was a
// number can't decode a manifest that has one.
pub const store_version = 1

// A segment has this key, which tells *later programs* how its lists spell their skills. Its number
// is unrelated to `store_version`, and keeps nobody out. It counts the spellings that
// `profiles.skill_key` has had. The first, whose segments have no such key, kept spaces that aren't
// ASCII, and the second kept invisible characters. `segments.each_misnamed_list` reads their lists.
//
// A fourth spelling would need both numbers raised, and that function to know of it.
pub const spelling_key = SegmentRow.spelling.prefix + "3"
