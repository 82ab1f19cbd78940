// Lemmas for the claims in filing.stet.
part of filing

spec fn is_within(cover: List<Term>?, limit: Int?, counts: Counts) -> Bool {
  if limit is some(total) {
    cover is some(terms) and total_count(terms, counts) <= total
  } else {
    true
  }
}

// If each part's cover is within its limit, so are the rarest of them and all of them joined.
proof fn parts_within(covers: [List<Term>?], limits: [Int?], counts: Counts) {
  require covers.size == limits.size
  require every i in 0..covers.size { is_within(covers[i], limits[i], counts) }
  claim is_within(rarest(covers, counts), lowest(limits), counts)
  claim is_within(joined(covers), added(limits), counts)

  if joined(covers) is some(all) and not limits.has(none) {
    repeats_only_add(all, end_to_end(covers), counts)
    totals_add_up(covers, limits, counts)
  }
}

spec fn end_to_end(covers: [List<Term>?]) -> [Term] {
  claim every part in covers {
    if part is some(cover) {
      every term in cover { result.has(term) }
    }
  }

  last = covers.last() else return []
  end_to_end(covers[..covers.size - 1]) + (last else [])
}

proof fn totals_add_up(covers: [List<Term>?], limits: [Int?], counts: Counts) {
  require covers.size == limits.size, not limits.has(none)
  require every i in 0..covers.size { is_within(covers[i], limits[i], counts) }
  claim total_count(end_to_end(covers), counts) <= limits.sum(total => total else 0)

  if covers.size > 0 {
    totals_add_up(covers[..covers.size - 1], limits[..limits.size - 1], counts)
  }
}

proof fn repeats_only_add(unrepeated: [Term], all: [Term], counts: Counts) {
  require unrepeated.all_distinct(term => term), every term in unrepeated { all.has(term) }
  claim total_count(unrepeated, counts) <= total_count(all, counts)

  if unrepeated.last() is some(last) and all.find(last) is some(at) {
    repeats_only_add(unrepeated[..unrepeated.size - 1], all.without(at), counts)
  }
}

proof fn same_rarest_total(query: Query, wanted: Bool, a: Counts, b: Counts) {
  require every term: Term {
    if mentions(query, term) { a.of(term) == b.of(term) }
  }

  claim rarest_total(query, wanted, a) == rarest_total(query, wanted, b)

  if query is :excluding(inner) { same_rarest_total(inner, not wanted, a, b) }
  if query is :all_of(parts) | :any_of(parts) {
    prove every part in parts {
      rarest_total(part, wanted, a) == rarest_total(part, wanted, b)
    } by {
      same_rarest_total(part, wanted, a, b)
    }
  }
}
