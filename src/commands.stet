// Each command's input and output. Nothing is printed while the store is locked, so a slow reader
// holds nobody up.
import io
import random
import ./boards
import ./feeds
import ./ledgers
import ./made_up
import ./match_log { Mark }
import ./matchers { Matcher, Tally }
import ./merging
import ./profiles { Id }
import ./recording { Logged, Recorder }
import ./search_input { QueryText }
import ./segments
import ./stores { Store }

fn change_and_merge<R, E>(folder: Path, make_change: fn(edit Store) -> R fails E) -> R {
  stores.change(folder, (edit store) => {
    outcome = make_change(edit store)
    merging.merge_small_tables(edit store)
    outcome
  })
}

pub fn init(folder: Path) { stores.create(folder) }

pub fn save(folder: Path, id: Id, query: Str) {
  searches = Map<Id, QueryText>.of_pairs([(id, QueryText(query))])
  change_and_merge(folder, (edit store) => segments.save(edit store, searches))
}

pub fn load(folder: Path, file: Path?) {
  searches = search_input.read_file(file)
  change_and_merge(folder, (edit store) => segments.save(edit store, searches))
}

pub fn remove(folder: Path, ids: [Id]) {
  change_and_merge(folder, (edit store) => segments.remove(edit store, Set.of(ids)))
}

pub fn rename(folder: Path, old_id: Id, new_id: Id) {
  change_and_merge(folder, (edit store) => segments.rename(edit store, old_id, new_id))
}

pub fn list(folder: Path) {
  var opened = stores.view(folder, store => store.open(store.manifest.segments))
  io.with_stdout(add => segments.each_search(edit opened, (id, filed) => {
    add("{id}\t{filed.text}\t{filed.filed_under.join(", ")}\n")
  }))
}

pub data RefusedProfiles { count: Size }

pub RefusedProfiles is Shown {
  fn text(self) -> LogLine { "lines that weren't profiles: {@count}" }
}

pub fn preview(folder: Path, file: Path?) {
  var matcher = Matcher(), tally = Tally {}
  stores.view(folder, store => matcher.follow(store))
  refused = feeds.each_batch(
    file,
    batch => io.with_stdout(
      add => for profile in batch {
        matches = matcher.find(profile)
        tally.add(matches)
        for search_id in matches.search_ids { add("{profile.id}\t{search_id}\n") }
      }
    ),
  )

  Log.line("{tally}")
  if refused > 0 { fail RefusedProfiles { count: refused } }
}

// Commits a batch, and then prints its matches.
fn commit_and_print<E>(folder: Path, log_batch: fn(edit Store) -> Logged fails E) -> Logged {
  logged = change_and_merge(folder, log_batch)
  print_matches(folder, logged.from, logged.to, after: logged.from.match_count)
  logged
}

pub fn record(folder: Path, file: Path?) {
  var recorder = Recorder(Matcher())

  // This reports a missing store, or another's log, without waiting for input.
  stores.view(folder, store => recorder.prepare(store))

  refused = feeds.each_batch(file, batch => {
    _ = commit_and_print(folder, (edit store) => recorder.log_batch(edit store, :sent(batch)))
  })

  Log.line(recorder.summary())
  if refused > 0 { fail RefusedProfiles { count: refused } }
}

// Catches up the chosen searches, or else all. Only a place on the board is carried from one batch
// to the next, and never a profile, so a withdrawal counts at once.
pub fn catch_up(folder: Path, chosen: List<Id>?) {
  var recorder = Recorder(if chosen is some(ids) { Matcher.of_chosen(ids) } else { Matcher() })
  var rest: Text? = ""
  while rest.take() is some(from) {
    logged = commit_and_print(folder, (edit store) => {
      is_first_batch = from.is_empty()
      if is_first_batch and chosen is some(ids) { segments.check_saved(store, ids) }
      recorder.log_batch(edit store, :board(from))
    })

    rest = logged.rest
  }

  Log.line(recorder.summary())
}

pub fn find(folder: Path, written: Str) {
  claim stores.change never called

  query = QueryText(written).query()
  var opened = stores.view(folder, store => store.open(store.manifest.ledgers))
  io.with_stdout(add => boards.each_profile(edit opened, profile => {
    if query.matches(profile) { add("{profile.id}\n") }
  }))
}

pub fn withdraw(folder: Path, ids: [Id]) {
  change_and_merge(folder, (edit store) => ledgers.withdraw(edit store, Set.of(ids)))
}

pub fn log(folder: Path, after: Size) {
  // It reads as far as the manifest says that the log goes.
  claim before print_matches(_, _, to, skipped) {
    skipped == after and any stores.load(_) returned manifest { to == manifest.log }
  }

  state = stores.view(folder, store => store.manifest.log)
  print_matches(folder, state.mark_before(after), state, after)
}

fn print_matches(folder: Path, from: Mark, to: match_log.State, after: Size) {
  // A later start would leave matches out.
  proved require from.match_count <= after

  io.with_stdout(add => match_log.each_match(folder, from, to, (number, profile_id, search_id) => {
    if number > after { add("{number}\t{profile_id}\t{search_id}\n") }
  }))
}

pub fn merge(folder: Path) {
  stores.change(folder, (edit store) => merging.merge_everything(edit store), must_erase: true)
}

pub fn status(folder: Path) {
  manifest = stores.view(folder, store => store.manifest)
  io.with_stdout(add => {
    add("searches: {manifest.search_count}\n")
    add("profiles: {manifest.profile_count}\n")
    add("matches: {manifest.log.end.match_count}\n")
    add("board: {manifest.board_count}\n")
    add("segments: {manifest.segments.size}\n")
    for file in manifest.segments {
      counted = file.profile_count.with_noun("profile", "profiles")
      add("  {file.name()}: {file.seal.file_size()} bytes, filed by the counts of {counted}\n")
    }

    add("ledgers: {manifest.ledgers.size}\n")
    for file in manifest.ledgers { add("  {file.name()}: {file.seal.file_size()} bytes\n") }
  })
}

pub type Invented = searches | profiles

// The ids include the seed, so that lines from different seeds can go in one store.
pub fn invent(kind: Invented, count: Size, seed: Size) {
  var rng = random.stream(seed, Int(kind))
  io.with_stdout(
    add => for number in 1..=count {
      add(match kind {
        :searches => made_up.search(edit rng, "s{seed}-{number}") + "\n"
        :profiles => made_up.profile(edit rng, "p{seed}-{number}") + "\n"
      })
    }
  )
}
