// Decides when tables are merged.
import ./ledgers
import ./segments
import ./stores { Store, TableFile }

// Keeps the number of tables logarithmic in their total size. Call it after adding one.
pub fn merge_small_tables(edit store: Store) {
  if first_due(store.manifest.segments) is some(first) { segments.merge(edit store, first) }
  if first_due(store.manifest.ledgers) is some(first) { ledgers.merge(edit store, first) }
}

// Even a lone segment is written again, since the counts may have changed. A lone ledger needn't
// be, as it has nothing of a profile that was withdrawn or replaced.
pub fn merge_everything(edit store: Store) {
  if store.manifest.ledgers.size > 1 { ledgers.merge(edit store, 0) }
  segments.merge(edit store, 0)
}

fn first_due(files: [TableFile]) -> Size? {
  first_to_merge(files.map(file => file.seal.directory.end()))
}

// The newest table takes in those before it, until it meets one that's over twice their total size.
fn first_to_merge(sizes: [Size]) -> Size? {
  var total = try sizes.last(), first = sizes.size - 1
  while first > 0 and sizes[first - 1] <= 2 * total {
    first -= 1
    total += sizes[first]
  }

  if first < sizes.size - 1 { first } else { none }
}

expect first_to_merge([]) is none and first_to_merge([5]) is none
expect first_to_merge([100, 21, 10]) is none
expect first_to_merge([100, 20, 10]) == 1
expect first_to_merge([60, 20, 10]) == 0

test "many small commits leave few tables, and rewrite each byte few times" {
  var sizes = List<Size>(), written = 0
  for _ in 0..4096 {
    sizes.push(1)
    if first_to_merge(sizes) is some(first) {
      merged = sizes.split_off(first).sum()
      sizes.push(merged)
      written += merged
    }

    expect sizes.size <= 12
  }

  expect written <= 12 * 4096
}
