// Matches profiles against a store's segments. A term's lists and their searches are read when a
// profile first has that term, and are kept for later profiles.
import ./filing
import ./ledgers { Census }
import ./postings { Postings }
import ./profiles { Id, Profile }
import ./queries { Query, fits }
import ./renames { Histories }
import ./segments
import ./stores { Store, TableFile }
import ./tables { Table }
import ./terms { Counts, Term, has_term }

pub unique type Matcher {
  // If it's only to match these searches, it files them in memory, and reads no segment's lists.
  chosen: List<Id>? = none,

  files: List<TableFile> = [],
  opened: List<Table> = [],
  pub readonly histories: Histories = Histories(),

  // The segments and positions that an old segment lists under another spelling of the term.
  misnamed: Map<Term, List<(Size, Size)>> = Map(),

  // What has been read so far. A search's number is its index in `ids` and `queries`.
  postings: Postings = Postings {},
  ids: List<Id> = [],
  queries: List<Query> = [],

  // By segment and position. A row that a newer segment has replaced or removed has no number.
  numbers: Map<(Size, Size), Size?> = Map(),
}
  claim @ids.size == @queries.size

// The ids are sorted, and none comes twice.
pub data Matches { search_ids: List<Id>, candidate_count: Size }

pub fn Matcher.new() -> Matcher { Matcher {} }

pub fn Matcher.of_chosen(ids: [Id]) -> Matcher { Matcher { chosen: Set.of(ids).keys().sorted() } }

// Starts again if the store's segments aren't the ones that it has been reading.
pub fn Matcher.follow(edit self, store: Store) {
  files = store.manifest.segments
  if @files == files { return }

  if @chosen is some(ids) {
    self = read_chosen(store, ids)
    return
  }

  self = Matcher { files, opened: store.open(files) }
  @histories = renames.read_all(edit @opened)
  for segment in 0..files.size {
    segments.each_misnamed_list(edit @opened[segment], (term, positions) => {
      @misnamed.get_or_insert(term, []).extend(positions.map(position => (segment, position)))
    })
  }
}

// Passes over any that's no longer saved.
fn read_chosen(store: Store, chosen: [Id]) -> Matcher {
  var matcher = Matcher { chosen: chosen.list(), files: store.manifest.segments }
  var opened = store.open(store.manifest.segments), census = Census(store)
  matcher.histories = renames.read_all(edit opened)
  for id in chosen {
    query = segments.current_query(edit opened, id) else continue
    for term in filing.terms_to_count(query) { census.look_up(term) }
    matcher.add_search(id, query, census.counts)
  }

  matcher
}

fn Matcher.add_search(edit self, id: Id, take query: Query, counts: Counts) {
  // Every profile that fits it will retrieve it, under its own number.
  claim @ids == old @ids + [id] and @queries == old @queries + [query]
  claim every profile: Profile {
    if fits(profile, query) { postings.retrieves(@postings, profile, old @ids.size) }
  }

  _ = @postings.file(@ids.size, query, counts)
  @ids.push(id)
  @queries.push(query)
}

pub fn Matcher.find(edit self, profile: Profile) -> Matches {
  // No id comes twice, whatever the segments hold.
  claim if succeeds { result.search_ids.strictly_sorted((a, b) => a < b) }

  // The lists of all the profile's terms have been read, and its matches are the searches in those
  // that it fits.
  claim if succeeds {
    every term: Term {
      if has_term(profile, term) { @postings.lists.has(term) }
    }
  }

  claim if succeeds {
    every id: Id {
      result.search_ids.has(id) == any number in 0..@ids.size {
        @ids[number] == id
          and postings.retrieves(@postings, profile, number)
          and fits(profile, @queries[number])
      }
    }
  }

  for term in terms.of_profile(profile) {
    if not @postings.lists.has(term) { @read_lists(term) }
  }

  found = @postings.find_matches(@queries, profile)
  Matches { search_ids: sorted_ids(found.numbers, @ids), candidate_count: found.candidate_count }
}

// Only an id's newest row has a number, so there should be no repeats to remove. But that rests on
// what the files hold, and a repeat could never be taken out of the log.
fn sorted_ids(numbers: Set<Size>, ids: [Id]) -> List<Id> {
  claim result.strictly_sorted((a, b) => a < b)
  claim every number in numbers { number < ids.size and result.has(ids[number]) }
  claim every id in result {
    any number in numbers { ids.get(number) == id }
  }

  var found = List<Id>()
  for number in numbers { found.push(ids[number]) }
  found.sort()
  found.dedup()
  found
}

fn Matcher.read_lists(edit self, term: Term) {
  var rows = @misnamed.swap_remove(term) else []
  for segment, edit table in @opened {
    for position in segments.listed_under(edit table, term) { rows.push((segment, position)) }
  }

  var list = List<Size>()
  for (segment, position) in rows {
    if @number_of(segment, position) is some(number) { list.push(number) }
  }

  @postings.lists[term] = list
}

fn Matcher.number_of(edit self, segment: Size, position: Size) -> Size? {
  if @numbers.get((segment, position)) is some(known) { return known }

  var number: Size? = none
  if segments.current_search(edit @opened[segment..], position) is some((id, query)) {
    number = @ids.size
    @ids.push(id)
    @queries.push(query)
  }

  @numbers[(segment, position)] = number
  number
}

// The work that a run has done. Few candidates for each match means that the filing is good.
pub data Tally { profiles: Size = 0, candidates: Size = 0, matches: Size = 0 }

pub fn Tally.add(edit self, matches: Matches) {
  @profiles += 1
  @candidates += matches.candidate_count
  @matches += matches.search_ids.size
}

pub Tally is Shown {
  fn text(self) -> LogLine {
    "profiles: {@profiles}, candidates: {@candidates}, matches: {@matches}"
  }
}
