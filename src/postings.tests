import ./profiles
import ./samples { Person, Wish }
import ./syntax

test "the lists find what testing each search would, whatever the counts" (
  wishes: List<Wish>,
  earlier: List<Person>,
  person: Person,
) {
  var counts = Counts {}, postings = Postings {}
  for other in earlier {
    for term in terms.of_profile(profiles.parse(other.json("other"))) {
      counts.profiles_with.get_or_insert(term, 0) += 1
    }
  }

  queries = wishes.map(wish => syntax.parse(wish.text()))
  for number, query in queries { _ = postings.file(number, query, counts) }

  found = postings.find_matches(queries, profiles.parse(person.json("p")))
  for number, wish in wishes { expect found.numbers.has(number) == wish.is_met_by(person) }
}

test "only the searches under the profile's terms are checked, and each just once" {
  queries = ["go or rust", "sql and go", "not go", "php"].map(text => syntax.parse(text))
  var postings = Postings {}
  for number, query in queries { _ = postings.file(number, query, Counts {}) }

  expect postings.find_matches(queries, Profile { id: "p", skills: Set.of(["go", "rust"]) })
    == Found { numbers: Set.of([0]), candidate_count: 2 }
}
