// Whether every key of one kind sorts before every key of the next.
fn are_in_order(prefixes: [Str]) -> Bool {
  every i in 1..prefixes.size {
    prefixes[i - 1] < prefixes[i] and not prefixes[i].starts_with(prefixes[i - 1])
  }
}

expect are_in_order(SegmentRow.all.map(row => row.prefix)) and SegmentRow.all[0] == :search
expect are_in_order(LedgerRow.all.map(row => row.prefix))
