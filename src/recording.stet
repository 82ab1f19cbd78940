// Matches a batch of profiles, and records the pairs that are new.
import ./ledgers
import ./match_log { Mark }
import ./matchers { Matcher, Tally }
import ./profiles { Id, Profile }
import ./stores { Store }

// The log's new records, and the ledger that will stop them from being repeated, become part of the
// store by the same manifest. Returns the part of the log that was added.
pub fn record(
  edit store: Store,
  edit matcher: Matcher,
  batch: [Profile],
  edit tally: Tally,
) -> (Mark, Mark) {
  start = store.manifest.log.end
  var log = match_log.open(store.folder, store.manifest.log), ledger = ledgers.open(store)
  matcher.follow(store)

  for profile in batch {
    var recorded = Set<Id>()
    if ledger.records_of(profile.id) is some(offsets) {
      for at in offsets { recorded.extend(log.searches_at(at, profile.id)) }
    } else {
      ledger.add_profile(profile)
      store.manifest.profile_count += 1
    }

    matches = matcher.find(profile)
    tally.add(matches)
    news = unrecorded(matches.search_ids, recorded)
    if not news.is_empty() { ledger.add_record(profile.id, log.add(profile.id, news)) }
  }

  store.manifest.log = log.sync()
  ledger.seal(edit store)
  (start, store.manifest.log.end)
}

fn unrecorded(matched: [Id], recorded: Set<Id>) -> List<Id> {
  // A match is left out if it's already recorded, and only then.
  claim every id: Id { result.has(id) == (matched.has(id) and not recorded.has(id)) }

  matched.filter(id => not recorded.has(id))
}
