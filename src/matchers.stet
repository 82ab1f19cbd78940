// Matches profiles against a store's searches: all of them, or a chosen few.
import ./filing
import ./ledgers { Census }
import ./postings { Postings }
import ./profiles { Id, Profile }
import ./queries { Query, fits }
import ./renames { Histories }
import ./segments
import ./stores { Store, TableFile }
import ./tables { Table }
import ./terms { Counts, Term, has_term }

pub unique type Matcher {
  scope: Scope,
  files: List<TableFile> = [],
  pub readonly histories: Histories = Histories(),
  loaded: Loaded = Loaded {},
}

type Scope =
  // A term's lists and their searches are loaded when a profile first has that term.
  | every_search(ListReader)
  // These are all loaded at the start, and filed in memory, so no segment's lists are read.
  | chosen(List<Id>)

// The searches that are in memory, and their lists. A search's number is its index in `ids` and
// `queries`.
type Loaded { postings: Postings = Postings {}, ids: List<Id> = [], queries: List<Query> = [] }
  claim @ids.size == @queries.size

// The ids are sorted, and none comes twice.
pub data Matches { search_ids: List<Id>, candidate_count: Size }

pub fn Matcher.new() -> Matcher { Matcher { scope: :every_search(ListReader {}) } }

pub fn Matcher.of_chosen(ids: [Id]) -> Matcher {
  Matcher { scope: :chosen(Set.of(ids).keys().sorted()) }
}

// Starts again if the store's segments aren't the ones that it has been reading.
pub fn Matcher.follow(edit self, store: Store) {
  if @files == store.manifest.segments { return }

  @files = store.manifest.segments
  @loaded = Loaded {}
  var opened = store.open(@files)
  @histories = renames.read_all(edit opened)
  match @scope {
    :every_search(_) => @scope = :every_search(ListReader(opened))
    :chosen(ids) => @loaded = load_chosen(edit opened, ids, Census(store))
  }
}

// Passes over any that's no longer saved.
fn load_chosen(edit opened: [Table], chosen: [Id], take census: Census) -> Loaded {
  var loaded = Loaded {}
  for id in chosen {
    query = segments.current_query(edit opened, id) else continue
    for term in filing.terms_to_count(query) { census.look_up(term) }
    loaded.file(id, query, census.counts)
  }

  loaded
}

fn Loaded.file(edit self, id: Id, take query: Query, counts: Counts) {
  // Every profile that fits it will retrieve it, under its own number.
  claim @ids == old @ids + [id] and @queries == old @queries + [query]
  claim every profile: Profile {
    if fits(profile, query) { postings.retrieves(@postings, profile, old @ids.size) }
  }

  _ = @postings.file(@ids.size, query, counts)
  _ = @add(id, query)
}

// Returns the search's number. It's in no list yet.
fn Loaded.add(edit self, id: Id, take query: Query) -> Size {
  @ids.push(id)
  @queries.push(query)
  @ids.size - 1
}

pub fn Matcher.find(edit self, profile: Profile) -> Matches {
  // No id comes twice, whatever the segments hold.
  claim if succeeds { result.search_ids.strictly_sorted((a, b) => a < b) }

  // The lists of all the profile's terms have been read, or else the chosen searches are still just
  // as they were filed.
  claim if succeeds {
    if (old self).scope is :chosen(_) {
      identical(@loaded, old @loaded)
    } else {
      every term: Term {
        if has_term(profile, term) { @loaded.postings.lists.has(term) }
      }
    }
  }

  // Its matches are the searches in those lists that it fits.
  claim if succeeds {
    every id: Id {
      result.search_ids.has(id) == any number in 0..@loaded.ids.size {
        @loaded.ids[number] == id
          and postings.retrieves(@loaded.postings, profile, number)
          and fits(profile, @loaded.queries[number])
      }
    }
  }

  if edit @scope is :every_search(reader) { reader.load_for(profile, edit @loaded) }

  found = @loaded.postings.find_matches(@loaded.queries, profile)
  Matches {
    search_ids: sorted_ids(found.numbers, @loaded.ids),
    candidate_count: found.candidate_count,
  }
}

// Only an id's newest row has a number, so there should be no repeats to remove. But that rests on
// what the files hold, and a repeat could never be taken out of the log.
fn sorted_ids(numbers: Set<Size>, ids: [Id]) -> List<Id> {
  claim result.strictly_sorted((a, b) => a < b)
  claim every number in numbers { number < ids.size and result.has(ids[number]) }
  claim every id in result {
    any number in numbers { ids.get(number) == id }
  }

  var found = List<Id>()
  for number in numbers { found.push(ids[number]) }
  found.sort()
  found.dedup()
  found
}

// Where a search's row is. `segment` is an index in the reader's.
data RowPlace { segment: Size, position: Size }

// Loads the segments' lists, a term at a time, and each search in them just once.
unique type ListReader {
  opened: List<Table> = [],

  // The rows that an old segment lists under another spelling of the term.
  misnamed: Map<Term, List<RowPlace>> = Map(),

  // The rows that have been read. One that a newer segment has replaced or removed has no number.
  numbers: Map<RowPlace, Size?> = Map(),
}

fn ListReader.new(take opened: List<Table>) -> ListReader {
  var misnamed = Map<Term, List<RowPlace>>()
  for segment, edit table in opened {
    segments.each_misnamed_list(edit table, (term, positions) => {
      places = positions.map(position => RowPlace { segment, position })
      misnamed.get_or_insert(term, []).extend(places)
    })
  }

  ListReader { opened, misnamed }
}

fn ListReader.load_for(edit self, profile: Profile, edit loaded: Loaded) {
  claim if succeeds {
    every term: Term {
      if has_term(profile, term) { loaded.postings.lists.has(term) }
    }
  }

  for term in terms.of_profile(profile) {
    if not loaded.postings.lists.has(term) { @load_lists(term, edit loaded) }
  }
}

fn ListReader.load_lists(edit self, term: Term, edit loaded: Loaded) {
  var places = @misnamed.swap_remove(term) else []
  for segment, edit table in @opened {
    for position in segments.listed_under(edit table, term) {
      places.push(RowPlace { segment, position })
    }
  }

  var list = List<Size>()
  for place in places {
    if @load_search(place, edit loaded) is some(number) { list.push(number) }
  }

  loaded.postings.lists[term] = list
}

// Returns the search's number, if the row still counts.
fn ListReader.load_search(edit self, place: RowPlace, edit loaded: Loaded) -> Size? {
  if @numbers.get(place) is some(known) { return known }

  var number: Size? = none
  if segments.current_search(edit @opened[place.segment..], place.position) is some((id, query)) {
    number = loaded.add(id, query)
  }

  @numbers[place] = number
  number
}

// The work that a run has done. Few candidates for each match means that the filing is good.
pub data Tally { profiles: Size = 0, candidates: Size = 0, matches: Size = 0 }

pub fn Tally.add(edit self, matches: Matches) {
  @profiles += 1
  @candidates += matches.candidate_count
  @matches += matches.search_ids.size
}

pub Tally is Shown {
  fn text(self) -> LogLine {
    "profiles: {@profiles}, candidates: {@candidates}, matches: {@matches}"
  }
}
