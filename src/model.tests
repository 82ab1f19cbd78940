// A plain model of the whole store, which tests every search and keeps every pair in a list.
import ./samples { Person, Wish }

pub type SearchId = s1 | s2 | s3 | s4
pub type ProfileId = ann | bo | cy

pub type Step =
  | save(SearchId, Wish)
  | remove(SearchId)
  | record(List<(ProfileId, Person)>)
  | merge
  | power_cut

pub data Model { wishes: Map<SearchId, Wish> = Map(), pairs: List<(ProfileId, SearchId)> = [] }

pub fn Model.matches(self, person: Person) -> List<SearchId> {
  SearchId.all.filter(id => @wishes.get(id) is some(wish) and wish.is_met_by(person))
}

pub fn Model.record(edit self, id: ProfileId, person: Person) {
  for search in @matches(person) { @pairs.push_unique((id, search)) }
}

pub fn Model.log(self, after: Int) -> Text {
  var text = ""
  for index, (profile, search) in @pairs {
    if index >= after { text.add("{index + 1}\t{profile.name}\t{search.name}\n") }
  }

  text
}
