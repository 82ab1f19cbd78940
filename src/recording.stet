// Matches a batch of profiles, which were sent or are on the board, and records the new pairs.
import ./ledgers { Ledger }
import ./match_log { Mark, Writer }
import ./matchers { Matcher, Tally }
import ./profiles { Id, Profile }
import ./renames { Histories }
import ./stores { Store }

// What a run of `record` or `catch-up` carries from one batch to the next.
pub unique type Recorder {
  matcher: Matcher,
  ledger: Ledger = Ledger(),
  tally: Tally = Tally {},
  new_count: Int = 0,
}

pub fn Recorder.new(take matcher: Matcher) -> Recorder { Recorder { matcher } }

pub fn Recorder.summary(self) -> LogLine { "{@tally}, new: {@new_count}" }

// Fails if the store has another's log, and opens its segments ahead of the first batch.
pub fn Recorder.prepare(edit self, store: Store) {
  match_log.check(store.folder, store.manifest.log)
  @matcher.follow(store)
}

// Where a batch's profiles come from.
pub type Source =
  | sent([Profile])   // They've just arrived, and go on the board.
  | board(from: Str)  // They're the first few on the board whose ids are no less than this.

// The stretch of the log that a batch has added. `rest` is where the board's next batch starts, if
// this one was from the board and didn't reach its end.
pub data Logged { from: Mark, to: match_log.State, rest: Text? }

// The log's new entries, and the ledger that has the profiles and will stop their pairs from being
// repeated, become part of the store by the same manifest.
pub fn Recorder.log_batch(edit self, edit store: Store, source: Source) -> Logged {
  // Whatever is added to the log is synced, and then named in the manifest with its ledger.
  claim before Writer.add(_, _, _) { Writer.sync never called and Ledger.seal never called }
  claim if succeeds {
    Ledger.seal returned _ and any Writer.sync(_) returned synced { store.manifest.log == synced }
  }

  // The log is checked against the manifest's stamp.
  claim before match_log.open(_, state, _) { state == (old store).manifest.log }

  // Every profile that was sent is put on the board before that ledger is sealed, and a catch-up
  // puts none there.
  claim before Ledger.seal(_, _) {
    if source is :sent(batch) {
      every profile in batch {
        any Ledger.keep(_, kept, _) returned _ { identical(kept, profile) }
      }
    }
  }

  claim if source is :board(_) { Ledger.keep never called }

  // A catch-up only logs for someone whom it has read from the board in this change, and only the
  // searches that they then match.
  claim before Ledger.read_batch(_, _) {
    any Ledger.follow(_, followed) returned _ { followed.manifest == (old store).manifest }
  }

  claim before log_new_pairs(_, _, profile, matched, _) {
    if source is :board(_) {
      (any Ledger.read_batch(_, _) returned batch { batch.profiles.has(profile) })
        and any Matcher.find(_, asked) returned matches {
          asked == profile and matches.search_ids == matched
        }
    }
  }

  // It passes over nobody in its batch.
  claim if succeeds and source is :board(_) {
    any Ledger.read_batch(_, _) returned batch {
      result.rest == batch.rest and every profile in batch.profiles { was_caught_up(profile) }
    }
  }

  start = store.manifest.log.end
  var log = match_log.open(store.folder, store.manifest.log), rest: Text? = none
  @ledger.follow(store)
  @matcher.follow(store)

  match source {
    :sent(batch) => @log_sent(edit store, edit log, batch)
    :board(from) => {
      batch = @ledger.read_batch(from)
      @log_from_board(edit log, batch.profiles)
      rest = batch.rest
    }
  }

  store.manifest.log = log.sync()
  @ledger.seal(edit store)
  @new_count += store.manifest.log.end.match_count - start.match_count
  Logged { from: start, to: store.manifest.log, rest }
}

fn Recorder.log_sent(edit self, edit store: Store, edit log: Writer, batch: [Profile]) {
  for profile in batch {
    matches = @matcher.find(profile)
    @tally.add(matches)
    visit = log_new_pairs(edit log, edit @ledger, profile, matches.search_ids, @matcher.histories)
    if visit is :first { store.manifest.profile_count += 1 }
    @ledger.keep(profile, is_new: visit is :first)
  }
}

fn Recorder.log_from_board(edit self, edit log: Writer, batch: [Profile]) {
  for done, profile in batch {
    invariant every earlier in batch[..done] { was_caught_up(earlier) }

    matches = @matcher.find(profile)
    @tally.add(matches)
    if matches.search_ids.is_empty() { continue }
    _ = log_new_pairs(edit log, edit @ledger, profile, matches.search_ids, @matcher.histories)
  }
}

spec fn was_caught_up(profile: Profile) -> Bool {
  any Matcher.find(_, asked) returned matches {
    asked == profile
      and (matches.search_ids.is_empty()
        or any log_new_pairs(_, _, recorded, matched, _) returned _ {
          recorded == profile and matched == matches.search_ids
        })
  }
}

// Whether the store is seeing a profile's id for the first time.
type Visit = first | repeat

fn log_new_pairs(
  edit log: Writer,
  edit ledger: Ledger,
  profile: Profile,
  matched: [Id],
  histories: Histories,
) -> Visit {
  proved require matched.strictly_sorted((a, b) => a < b)

  // Before an entry is added, all those that the ledger has for the profile have been read, and it
  // repeats none of their searches.
  claim Writer.add.calls.size <= 1
  claim before Writer.add(_, profile_id, _) {
    profile_id == profile.id
      and any Ledger.offsets_of(_, asked) returned found {
        asked == profile_id
          and every at in (found else []) { Writer.searches_at(at: at) returned _ }
      }
  }

  claim before Writer.add(_, _, news) {
    every id in news { matched.has(id) and not was_read(id) }
  }

  // Nor does it repeat a search whose earlier id was read only from the time when it had that id.
  claim before Writer.add(_, _, news) {
    every id in news {
      every then: Id {
        if was_read(then) {
          any Writer.searches_at(_, at, _) returned ids {
            ids.has(then) and not histories.was_called(id, then, at)
          }
        }
      }
    }
  }

  // The ledger is told of the new entry, and no match goes unrecorded, unless the search had it
  // under an earlier id.
  claim after Writer.add(_, profile_id, _) returned at {
    Ledger.add_offset(id: profile_id, offset: at) called
  }

  claim if succeeds {
    every id in matched {
      was_read(id)
        or was_read_before_rename(id, histories)
        or any Writer.add(_, _, news) returned _ { news.has(id) }
    }
  }

  earlier = ledger.offsets_of(profile.id)
  if earlier is none { ledger.add_id(profile.id) }

  // No line is logged twice, so each id is in just one of the profile's entries.
  var recorded = Map<Id, Size>()
  offsets = earlier else []
  for done, at in offsets {
    invariant every id: Id { recorded.has(id) == was_read(id) }
    invariant every id, offset in recorded {
      any Writer.searches_at(_, read_at, _) returned ids { read_at == offset and ids.has(id) }
    }

    invariant every offset in offsets[..done] { Writer.searches_at(at: offset) returned _ }

    note_entry(edit recorded, log.searches_at(at, profile.id), at)
  }

  news = unrecorded(matched, recorded, histories)
  if not news.is_empty() { ledger.add_offset(profile.id, log.add(profile.id, news)) }
  if earlier is none { :first } else { :repeat }
}

fn note_entry(edit recorded: Map<Id, Size>, ids: [Id], at: Size) {
  claim every id: Id {
    recorded.get(id) == (if ids.has(id) { at } else { (old recorded).get(id) })
  }

  for id in ids { recorded[id] = at }
}

// Whether this search was in one of the entries that have been read.
spec fn was_read(id: Id) -> Bool {
  any Writer.searches_at(_, _, _) returned ids { ids.has(id) }
}

// Whether one of them has an earlier id of this search, from while the search had it.
spec fn was_read_before_rename(id: Id, histories: Histories) -> Bool {
  any Writer.searches_at(_, at, _) returned ids {
    any logged in ids { histories.was_called(id, logged, at) }
  }
}

fn unrecorded(matched: [Id], recorded: Map<Id, Size>, histories: Histories) -> List<Id> {
  // A match is left out if it's already recorded, under this id or an earlier one, and only then.
  claim every id: Id {
    result.has(id)
      == (matched.has(id) and not recorded.has(id) and not histories.had_pair(id, recorded))
  }

  claim if matched.strictly_sorted((a, b) => a < b) { result.strictly_sorted((a, b) => a < b) }

  matched.filter(id => not recorded.has(id) and not histories.had_pair(id, recorded))
}
