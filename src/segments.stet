// Segments are the sealed tables that hold the searches, and the lists that they're filed in.
//
// A segment has a row for each search that was saved or removed, and then a list for each term. A
// list names searches by their rows' positions. Of the rows for one id, the newest segment's
// counts. After the lists come the histories of any ids that were in a rename. layout.stet has
// their keys.
import bytes { Bytes }
import ./filing
import ./layout { SegmentRow }
import ./ledgers { Census }
import ./postings { Postings }
import ./profiles { Id }
import ./queries { Query }
import ./renames { Histories }
import ./search_input { QueryText, parse_saved }
import ./stores { Store }
import ./tables { Section, Table }
import ./terms { Term }

// `filed_under` repeats what the lists say, so that a listing needn't read them.
pub data Filed { text: Text, filed_under: List<Text> }

type Row = saved(Filed) | removed
data Listed { positions: List<Size> }

Row is Bytes { is_saved = true }
Listed is Bytes { is_saved = true }

pub data UnknownSearch { id: Text }

pub UnknownSearch is Shown {
  fn text(self) -> LogLine { "there's no search with the id {@id}" }
}

// `unknown` is the id that was to be renamed, if that's wrong too.
pub data IdInUse { id: Text, unknown: UnknownSearch? }

pub IdInUse is Shown {
  fn text(self) -> LogLine {
    in_use: LogLine = "there's already a search with the id {@id}"
    if @unknown is some(unknown) { "{unknown}, and {in_use}" } else { in_use }
  }
}

// Saves each search in place of any that has its id.
pub fn save(edit store: Store, searches: Map<Id, QueryText>) {
  var segments = store.open(store.manifest.segments), builder = Builder { census: Census(store) }
  for id in searches.keys().sorted() {
    before = saved_text(edit segments, id)
    text = searches[id].text
    if before is none { store.manifest.search_count += 1 }
    if before != text { builder.add_search(id, text) }
  }

  builder.seal(edit store)
}

pub fn remove(edit store: Store, ids: Set<Id>) {
  var segments = store.open(store.manifest.segments), builder = Builder { census: Census(store) }
  for id in ids.keys().sorted() {
    if saved_text(edit segments, id) is none { fail UnknownSearch { id } }
    store.manifest.search_count -= 1
    builder.add_removal(id)
  }

  builder.seal(edit store)
}

// The text is kept as it is, since an earlier version's may not be accepted or mean the same today.
pub fn rename(edit store: Store, old_id: Id, new_id: Id) {
  // One segment gets both rows, and the query is the old id's. No other search is touched.
  claim before Builder.seal(_, _) {
    Builder.add_removal returned _ and Builder.add_search returned _
  }

  claim before Builder.add_removal(_, id) { id == old_id }
  claim before Builder.add_search(_, id, text) {
    id == new_id
      and any saved_text(_, asked) returned some(saved) { asked == old_id and saved == text }
  }

  claim Builder.seal.calls.size <= 1
  claim if succeeds { Builder.seal returned _ }

  // It never takes a saved search's place.
  claim before Builder.seal(_, _) {
    any saved_text(_, asked) returned none { asked == new_id }
  }

  // That segment has the history too, as of the log's end.
  claim before Builder.seal(builder, _) {
    any renames.of_rename(_, from, to, log_size) returned histories {
      (from, to, log_size) == (old_id, new_id, (old store).manifest.log.end.at)
        and identical(builder.histories, histories)
    }
  }

  var segments = store.open(store.manifest.segments), builder = Builder { census: Census(store) }
  found = saved_text(edit segments, old_id)
  unknown = UnknownSearch { id: old_id }
  if saved_text(edit segments, new_id) is not none {
    fail IdInUse { id: new_id, unknown: if found is none { unknown } else { none } }
  }

  text = found else fail unknown
  if old_id < new_id {
    builder.add_removal(old_id)
    builder.add_search(new_id, text)
  } else {
    builder.add_search(new_id, text)
    builder.add_removal(old_id)
  }

  builder.histories = renames.of_rename(edit segments, old_id, new_id, store.manifest.log.end.at)
  builder.seal(edit store)
}

pub fn check_saved(store: Store, ids: [Id]) {
  var segments = store.open(store.manifest.segments)
  for id in ids {
    if saved_text(edit segments, id) is none { fail UnknownSearch { id } }
  }
}

// Replaces the segments from `first` on with one, whose searches are filed by the newest counts.
pub fn merge(edit store: Store, first: Size) {
  // The segments that are dropped are the ones that are read. A removal has to stay as long as an
  // older segment may have the search.
  claim before Store.open(_, files) {
    files == (old store).manifest.ledgers
      or (old store).manifest.segments.slice(first, (old store).manifest.segments.size) == files
  }

  claim before Builder.add_newest_rows(_, _, keeps_removals) { keeps_removals == (first > 0) }

  // Their rows are passed on, and then sealed.
  claim before Builder.seal(_, _) { Builder.add_newest_rows returned _ }
  claim if succeeds { Builder.seal returned _ }

  // So are their histories.
  claim before Builder.seal(builder, _) {
    any renames.read_all(_) returned histories { identical(builder.histories, histories) }
  }

  replaced = store.manifest.segments.split_off(first)
  var opened = store.open(replaced), builder = Builder { census: Census(store) }
  builder.add_newest_rows(edit opened, keeps_removals: first > 0)
  builder.histories = renames.read_all(edit opened)
  builder.seal(edit store)
}

// Visits the searches in the order of their ids.
pub fn each_search<E>(edit segments: [Table], visit: fn(Str, Filed) fails E) {
  tables.each_newest<Row>(edit segments, SegmentRow.search.prefix, (id, row) => {
    if row is :saved(filed) { visit(id, filed) }
  })
}

// Returns the positions of the segment's searches that are filed under this term.
pub fn listed_under(edit segment: Table, term: Term) -> List<Size> {
  segment.get<Listed>(SegmentRow.list.prefix + term.key())?.positions else []
}

// Earlier versions kept invisible characters in a skill's name, and the first kept a space that
// isn't ASCII. This visits a segment's lists that have such names, each with a term that every
// profile with that skill has now.
pub fn each_misnamed_list(edit segment: Table, visit: fn(Term, [Size])) {
  if segment.find(layout.spelling_key) is not none { return }

  prefix = SegmentRow.list.prefix + Term.skill("").key()
  for position in segment.count_before(prefix)..segment.entry_count {
    name = segment.key_with_prefix(position, prefix) else break
    if name.is_ascii() { continue }

    key = profiles.skill_key(name)
    if key == name { continue }

    // A key spells ᾳ as αι, with any accent on the α. An invisible character kept the accent after
    // the ι, so a name with that letter may not lead to the key that its skill has now.
    term: Term = if name.contains("ι") { :everyone } else { :skill(key) }
    visit(term, segment.value_at<Listed>(position).positions)
  }
}

// Reads the search at a listed position of the first segment. Returns none if one of the others,
// which are newer, has a row for its id.
pub fn current_search(edit segments: [Table], position: Size) -> (Id, Query)? {
  key = segments[0].key_at(position)
  for edit newer in segments[1..] {
    if newer.find(key) is not none { return none }
  }

  :saved(filed) = segments[0].value_at<Row>(position) else panic("only saved rows are listed")
  (Id(key[SegmentRow.search.prefix.size..]), parse_saved(filed.text))
}

pub fn current_query(edit segments: [Table], id: Id) -> Query? {
  parse_saved(try saved_text(edit segments, id))
}

fn saved_text(edit segments: [Table], id: Str) -> Text? {
  some(:saved(filed)) =
    tables.get_newest<Row>(edit segments, SegmentRow.search.prefix + id) else return none
  filed.text
}

// Makes a segment from rows that are added in the order of their ids.
unique type Builder {
  census: Census,
  writer: tables.Writer = tables.Writer(),
  postings: Postings = Postings {},
  histories: Histories = Histories(),
  row_count: Size = 0,
}

fn Builder.add_newest_rows(edit self, edit segments: [Table], keeps_removals: Bool) {
  // Whatever the segments hold, each id's newest row is kept.
  claim every sections: List<Section<Row>> {
    if succeeds and tables.holds(old segments, SegmentRow.search.prefix, sections) {
      every section in sections {
        every id in section.keys { was_kept(id, tables.values_of(sections, id), keeps_removals) }
      }
    }
  }

  // No other search is added, so one that was replaced or removed doesn't return.
  claim every sections: List<Section<Row>> {
    if succeeds and tables.holds(old segments, SegmentRow.search.prefix, sections) {
      every Builder.add_search(_, id, text) returned _ {
        is_newest(tables.values_of(sections, id), text)
      }
    }
  }

  tables.each_newest<Row>(edit segments, SegmentRow.search.prefix, (id, row) => match row {
    :saved(filed) => @add_search(id, filed.text)
    :removed => if keeps_removals { @add_removal(id) }
  })

  prove every tables.visit_key<Row>(id, rows, _) returned _ { was_kept(id, rows, keeps_removals) }
  prove every Builder.add_search(_, id, text) returned _ {
    any tables.visit_key<Row>(key, rows, _) returned _ { key == id and is_newest(rows, text) }
  }
}

spec fn is_newest(rows: [Row], text: Str) -> Bool {
  rows.last() is some(:saved(filed)) and filed.text == text
}

spec fn was_kept(id: Str, rows: [Row], keeps_removals: Bool) -> Bool {
  if rows.last() is some(:removed) {
    not keeps_removals or any Builder.add_removal(_, added) returned _ { added == id }
  } else {
    any Builder.add_search(_, added, text) returned _ { added == id and is_newest(rows, text) }
  }
}

fn Builder.add_search(edit self, id: Str, text: Str) {
  // No term that the choice depends on is taken for 0 because it wasn't looked up.
  claim before filing.choose(query, counts) {
    every term: Term {
      if filing.mentions(query, term) { counts.profiles_with.has(term) }
    }
  }

  // The search is filed at the position that its row gets, and the row has its id and text.
  claim if succeeds {
    (any Postings.file(_, number, _, _) returned _ { number == old @row_count })
      and any Builder.add_row(_, added, row) returned _ { added == id and is_newest([row], text) }
  }

  query = parse_saved(text)
  for term in filing.terms_to_count(query) { @census.look_up(term) }
  chosen = @postings.file(@row_count, query, @census.counts)
  @add_row(id, :saved(Filed { text, filed_under: chosen.map(term => term.key()) }))
}

fn Builder.add_removal(edit self, id: Str) { @add_row(id, :removed) }

fn Builder.add_row(edit self, id: Str, row: Row) {
  @writer.add(SegmentRow.search.prefix + id, row)
  @row_count += 1
}

// Adds the segment to the store as its newest, unless it's empty.
fn Builder.seal(edit self, edit store: Store) {
  if @row_count == 0 and @histories.is_empty() { return }

  for term in @postings.lists.keys().sorted_by(each => each.key()) {
    @writer.add(SegmentRow.list.prefix + term.key(), Listed { positions: @postings.lists[term] })
  }

  @histories.write(edit @writer)
  @writer.add(layout.spelling_key, Listed { positions: [] })
  @census.look_up(:everyone)
  file = store.seal(:segment, edit @writer, profile_count: @census.counts.of(:everyone))
  store.manifest.segments.push(file)
}
