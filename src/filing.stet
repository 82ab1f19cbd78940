// Chooses the terms that a search is filed under.
//
// A *cover* of a query is a list of terms, at least one of which any match must have. Its weight is
// the sum of their counts, which estimates how often the search will be a candidate.
part proofs/filing

import ./profiles { Profile }
import ./queries { Query, SalaryRange, fits }
import ./terms { Counts, Term, has_term }

// A wider salary range would take many lists and rule out few profiles, so it has no cover.
const max_bands = 8

pub spec fn has_any(profile: Profile, cover: [Term]) -> Bool {
  any term in cover { has_term(profile, term) }
}

// Whether the query is this skill, or is joined to it by `and`.
spec fn requires(query: Query, name: Text) -> Bool {
  match query {
    :skill(own) => own == name
    :all_of(parts) => any part in parts { requires(part, name) }
    else => false
  }
}

// Whether the term is a skill in the query, or a band of a narrow range in it, even under a `not`.
pub spec fn mentions(query: Query, term: Term) -> Bool {
  claim if result { term != :everyone }

  match query {
    :skill(name) => term == :skill(name)
    :salary(range) => is_narrow(range)
      and term is :salary_band(band)
      and range.low / 10_000 <= band <= range.high / 10_000
    :excluding(inner) => mentions(inner, term)
    :all_of(parts) | :any_of(parts) => any part in parts { mentions(part, term) }
  }
}

spec fn total_count(cover: [Term], counts: Counts) -> Int { cover.sum(term => counts.of(term)) }

// The lowest total count that the profiles for which the query's answer is `wanted` can be covered
// at, by picking one part wherever all have to fit, and adding up the parts wherever any may. It's
// none if they needn't have any term. The limit of 8 bands is the one in README.md.
pub spec fn rarest_total(query: Query, wanted: Bool, counts: Counts) -> Int? {
  match query {
    :skill(name) => if wanted { Int(counts.of(:skill(name))) } else { none }
    :salary(range) => if wanted and is_narrow(range) { bands_total(range, counts) } else { none }
    :excluding(inner) => rarest_total(inner, not wanted, counts)
    :all_of(parts) => {
      totals = parts.map(part => rarest_total(part, wanted, counts))
      if wanted { lowest(totals) } else { added(totals) }
    }
    :any_of(parts) => {
      totals = parts.map(part => rarest_total(part, wanted, counts))
      if wanted { added(totals) } else { lowest(totals) }
    }
  }
}

spec fn is_narrow(range: SalaryRange) -> Bool { range.high / 10_000 - range.low / 10_000 < 8 }

spec fn bands_total(range: SalaryRange, counts: Counts) -> Int {
  range_list(range.low / 10_000, range.high / 10_000 + 1).sum(band => counts.of(:salary_band(band)))
}

spec fn lowest(totals: [Int?]) -> Int? {
  claim result is none or totals.has(result)
  claim every other in totals {
    if other is some(total) { result is some(least) and least <= total }
  }

  last = totals.last() else return none
  earlier = lowest(totals[..totals.size - 1])
  if earlier is some(least) and (last else least) >= least { earlier } else { last }
}

spec fn added(totals: [Int?]) -> Int? {
  if totals.has(none) { none } else { totals.sum(total => total else 0) }
}

pub fn choose(query: Query, counts: Counts) -> List<Term> {
  // No match is missed, however wrong the counts are.
  claim every profile: Profile {
    if fits(profile, query) { has_any(profile, result) }
  }

  // The chosen terms are together no more common than any skill that the search requires.
  claim every name: Text {
    if requires(query, name) {
      total_count(result, counts) <= counts.of(:skill(name)) and not result.has(:everyone)
    }
  }

  // Nor are they more common than a required `or` group or narrow salary range, or than the rarest
  // of each alternative added up. `everyone` is only for a search that leaves no choice.
  claim if rarest_total(query, true, counts) is some(total) {
    total_count(result, counts) <= total and not result.has(:everyone)
  }

  claim every term in result { term == :everyone or mentions(query, term) }

  cover_of(query, true, counts) else [:everyone]
}

// Covers the profiles for which the query's answer is `wanted`. Returns none if those profiles
// needn't have any term.
fn cover_of(query: Query, wanted: Bool, counts: Counts) -> List<Term>? {
  claim if result is some(cover) {
    every profile: Profile {
      if fits(profile, query) == wanted { has_any(profile, cover) }
    }
  }

  claim every name: Text {
    if wanted and requires(query, name) {
      result is some(cover) and total_count(cover, counts) <= counts.of(:skill(name))
    }
  }

  claim if rarest_total(query, wanted, counts) is some(total) {
    result is some(cover) and total_count(cover, counts) <= total
  }

  claim if result is some(cover) {
    every term in cover { mentions(query, term) }
  }

  match query {
    :skill(name) => if wanted { [:skill(name)] } else { none }
    :salary(range) => if wanted { bands_of(range) } else { none }
    :excluding(inner) => cover_of(inner, not wanted, counts)
    :all_of(parts) => {
      covers = parts.map(part => cover_of(part, wanted, counts))
      proof parts_within(covers, parts.map(part => rarest_total(part, wanted, counts)), counts)
      if wanted { rarest(covers, counts) } else { joined(covers) }
    }
    :any_of(parts) => {
      covers = parts.map(part => cover_of(part, wanted, counts))
      proof parts_within(covers, parts.map(part => rarest_total(part, wanted, counts)), counts)
      if wanted { joined(covers) } else { rarest(covers, counts) }
    }
  }
}

fn bands_of(range: SalaryRange) -> List<Term>? {
  claim if result is some(cover) {
    every band in terms.band_of(range.low)..=terms.band_of(range.high) {
      cover.has(:salary_band(band))
    }
  }

  claim (result is not none) == is_narrow(range)
  claim if result is some(cover) {
    every term in cover { mentions(:salary(range), term) }
  }

  claim every counts: Counts {
    if result is some(cover) { total_count(cover, counts) == bands_total(range, counts) }
  }

  first = terms.band_of(range.low)
  count = terms.band_of(range.high) - first + 1
  if count > max_bands { return none }

  List.filled_by(count, i => Term.salary_band(first + i))
}

// When a profile has to fit every part, any part's cover will do. A tie goes to the shorter cover,
// and then to the earlier one.
fn rarest(covers: [List<Term>?], counts: Counts) -> List<Term>? {
  claim result is none or covers.has(result)
  claim every other in covers {
    if other is some(cover) {
      result is some(best) and total_count(best, counts) <= total_count(cover, counts)
    }
  }

  covers.filter_map(cover => cover).min_by(cover => (weight(cover, counts), cover.size))
}

// When a profile may fit any part, every part's cover is needed.
fn joined(covers: [List<Term>?]) -> List<Term>? {
  claim if result is some(all) {
    every part in covers {
      part is some(cover) and every term in cover { all.has(term) }
    }
  }

  claim (result is none) == covers.has(none)
  claim if result is some(all) { all.all_distinct(term => term) }
  claim if result is some(all) {
    every term in all {
      any part in covers { part is some(cover) and cover.has(term) }
    }
  }

  var all = Set<Term>()
  for cover in covers { all.extend(try cover) }
  all.into_list()
}

fn weight(cover: [Term], counts: Counts) -> Int { cover.sum(term => Int(counts.of(term))) }

// The terms whose counts `choose` may look at.
pub fn terms_to_count(query: Query) -> List<Term> {
  claim every term: Term { result.has(term) == mentions(query, term) }

  match query {
    :skill(name) => [:skill(name)]
    :salary(range) => bands_of(range) else []
    :excluding(inner) => terms_to_count(inner)
    :all_of(parts) | :any_of(parts) => parts.flat_map(terms_to_count)
  }
}

// Counting just those terms is enough: the choice is then the rarest by the whole store's counts.
pub proof fn other_counts_are_not_needed(query: Query, counted: Counts, whole: Counts) {
  require every term: Term {
    if mentions(query, term) { counted.of(term) == whole.of(term) }
  }

  claim if rarest_total(query, true, whole) is some(total) {
    total_count(choose(query, counted), whole) <= total
  }

  same_rarest_total(query, true, counted, whole)
}
