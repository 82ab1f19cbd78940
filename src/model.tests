// A plain model of the whole store, which tests every search and keeps every pair in a list.
import random { Rng }
import ./samples { Person, Wish, draw_person, draw_wish, pick }

pub type SearchId = s1 | s2 | s3 | s4
pub type ProfileId = ann | bo | cy | dee | eli

pub type Step =
  | save(SearchId, Wish)
  | remove(SearchId)
  | rename(SearchId, SearchId)
  | record(List<(ProfileId, Person)>)
  | find(Wish)
  | catch_up(List<SearchId>)  // With no ids, it's for all of them.
  | withdraw(ProfileId, List<ProfileId>)
  | merge
  | power_cut

pub fn draw_step(edit rng: Rng) -> Step {
  match rng.below(22) {
    0..=4 => :save(pick(edit rng, SearchId.all), draw_wish(edit rng, depth: rng.between(1, 3)))
    5..=8 => :record([(pick(edit rng, ProfileId.all), draw_person(edit rng))])
    9 => :remove(pick(edit rng, SearchId.all))
    10 => :merge
    11..=12 => :find(draw_wish(edit rng, depth: rng.between(0, 2)))
    13..=14 => :withdraw(pick(edit rng, ProfileId.all), [])
    15..=17 => :catch_up(List.filled_by(rng.below(3), _ => pick(edit rng, SearchId.all)))
    18..=20 => :rename(pick(edit rng, SearchId.all), pick(edit rng, SearchId.all))
    else => :power_cut
  }
}

// Searches are caught up one at a time, so that they've heard of different people.
pub fn draw_renaming_step(edit rng: Rng) -> Step {
  id = pick(edit rng, SearchId.all)
  match rng.below(20) {
    0..=2 => :save(id, draw_wish(edit rng, depth: 1))
    3..=11 => :rename(id, pick(edit rng, SearchId.all))
    12..=13 => :record([(pick(edit rng, ProfileId.all), draw_person(edit rng))])
    14..=17 => :catch_up([id])
    18 => :remove(id)
    else => :merge
  }
}

// `segment` is the name of the file that the search was last written to.
pub data Search { wish: Wish, filed_under: List<Text>, segment: Text? }

pub data Model {
  searches: Map<SearchId, Search> = Map(),
  pairs: List<(Text, SearchId)> = [],

  // Whom the search that has or last had each id has heard of, under any of its ids.
  heard_of: Map<SearchId, Set<Text>> = Map(),
  seen: Set<ProfileId> = Set(),
  board: Map<ProfileId, Person> = Map(),
  bystanders: List<Person> = [],  // They're on the board too, and no step changes them.
}

pub fn bystander_id(index: Int) -> Text { "early-{index}" }

// The whole board, in the order of the ids.
fn Model.everyone(self) -> List<(Text, Person)> {
  var all = List.filled_by(@bystanders.size, i => (bystander_id(i), @bystanders[i]))
  for id, person in @board { all.push((id.name, person)) }
  all.sorted_by(((id, _)) => id)
}

pub fn Model.counted(self) -> List<Person> { @bystanders + @board.values() }

pub fn Model.save(edit self, id: SearchId, wish: Wish) {
  if @searches.get(id) is some(saved) and saved.wish.text() == wish.text() { return }
  @searches[id] = Search { wish, filed_under: [], segment: none }
}

// Returns false if it's refused.
pub fn Model.rename(edit self, old_id: SearchId, new_id: SearchId) -> Bool {
  if @searches.has(new_id) { return false }

  search = @searches.swap_remove(old_id) else return false
  @searches[new_id] = Search { ..search, segment: none }
  @heard_of[new_id] = @heard_of.swap_remove(old_id) else Set()
  true
}

// The model doesn't decide when segments merge, so it's told which ones the store has now. A search
// whose segment isn't among them has just been written to the newest, by the newest counts.
pub fn Model.follow(edit self, segments: [Text]) {
  counted = @counted()
  for _, edit search in @searches {
    if search.segment is some(name) and segments.has(name) { continue }
    search.filed_under = search.wish.filing(counted)
    search.segment = segments.last()
  }
}

pub fn Model.matches(self, person: Person) -> List<SearchId> {
  SearchId.all.filter(id => @searches.get(id) is some(search) and search.wish.is_met_by(person))
}

pub fn Model.candidate_count(self, person: Person) -> Int {
  @searches.count((_, search) => search.filed_under.any(term => person.has_term(term)))
}

fn Model.add_pair(edit self, profile: Text, search: SearchId) {
  edit heard_of = @heard_of.get_or_insert(search, Set())
  if heard_of.has(profile) or @pairs.has((profile, search)) { return }

  _ = heard_of.add(profile)
  @pairs.push((profile, search))
}

pub fn Model.record(edit self, id: ProfileId, person: Person) {
  _ = @seen.add(id)
  @board[id] = person
  for search in @matches(person) { @add_pair(id.name, search) }
}

// Returns false if it's refused.
pub fn Model.withdraw(edit self, ids: [ProfileId]) -> Bool {
  if not ids.all(id => @board.has(id)) { return false }

  @board.retain((id, _) => not ids.has(id))
  true
}

pub fn Model.find(self, wish: Wish) -> Text {
  @everyone().filter(((_, person)) => wish.is_met_by(person)).map(((id, _)) => "{id}\n").join("")
}

pub fn Model.catch_up(edit self, chosen: [SearchId]) {
  for (id, person) in @everyone() {
    for search in @matches(person) {
      if chosen.has(search) { @add_pair(id, search) }
    }
  }
}

pub fn Model.list(self) -> Text {
  var text = ""
  for id in SearchId.all {
    search = @searches.get(id) else continue
    text.add("{id.name}\t{search.wish.text()}\t{search.filed_under.join(", ")}\n")
  }

  text
}

pub fn Model.log(self, after: Int) -> Text {
  var text = ""
  for index, (profile, search) in @pairs {
    if index >= after { text.add("{index + 1}\t{profile}\t{search.name}\n") }
  }

  text
}
