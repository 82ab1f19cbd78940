// Lists of searches by term, and matching a profile by way of them. A search is known here by its
// number.
import ./filing
import ./profiles { Profile }
import ./queries { Query, fits }
import ./terms { Counts, Term, has_term }

pub data Postings { lists: Map<Term, List<Size>> = Map() }

spec fn is_listed(postings: Postings, term: Term, number: Int) -> Bool {
  postings.lists.get(term) is some(list) and any listed in list { listed == number }
}

// Whether the search is a candidate for this profile.
pub spec fn retrieves(postings: Postings, profile: Profile, number: Int) -> Bool {
  any term: Term {
    has_term(profile, term) and is_listed(postings, term, number)
  }
}

// Returns the terms that the search has been filed under.
pub fn Postings.file(edit self, number: Size, query: Query, counts: Counts) -> List<Term> {
  // Every profile that fits the search will retrieve it.
  claim every profile: Profile {
    if fits(profile, query) { retrieves(self, profile, number) }
  }

  // It's added to the chosen lists alone, and no other search is moved or lost.
  claim result == filing.choose(query, counts)
  claim every term: Term {
    every other: Size {
      is_listed(self, term, other)
        == (is_listed(old self, term, other) or (other == number and result.has(term)))
    }
  }

  chosen = filing.choose(query, counts)
  for term in chosen { @lists.get_or_insert(term, []).push(number) }
  chosen
}

pub fn Postings.candidates(self, profile: Profile) -> Set<Size> {
  claim every number: Size { result.has(number) == retrieves(self, profile, number) }

  own_terms = terms.of_profile(profile)
  var found = Set<Size>()
  for done, term in own_terms {
    invariant every number: Size {
      found.has(number) == any earlier in own_terms[..done] { is_listed(self, earlier, number) }
    }

    if @lists.get(term) is some(list) { found.extend(list) }
  }

  found
}

// `candidate_count` is how many searches had to be checked in full.
pub data Found { numbers: Set<Size>, candidate_count: Size }

// `queries` has each listed search at its number.
pub fn Postings.find_matches(self, queries: [Query], profile: Profile) -> Found {
  claim every number: Size {
    result.numbers.has(number)
      == (retrieves(self, profile, number)
        and number < queries.size
        and fits(profile, queries[number]))
  }

  candidates = @candidates(profile)
  Found {
    numbers: candidates.filter(number => queries[number].matches(profile)),
    candidate_count: candidates.size,
  }
}
