# Notes

## Open questions
None.

## Rules that must always hold
1. A profile matches exactly the searches that testing each one would find, including searches made
   only of exclusions, and in old stores too. The six invisible characters that README.md lists
   never change the answer.
2. A search that requires several terms is filed under the rarest. A merge chooses again from the
   newest counts, and never changes what matches.
3. The same search and profile are never recorded twice, whatever crashes or is sent again, and
   whichever of `record` and `catch-up` finds them, also when they run at once. That holds on going
   back a version too: every earlier one refuses a store that this one has changed.
4. A search or a match that has been acknowledged is never lost, and a removed search never returns.
5. A damaged file is reported, and so is a log that another copy has rewritten. Neither is ever taken
   for an empty file, or for this store's data. This rule and rule 4 have one exception, which is
   README.md's warning about an older manifest.
6. Commands that run at the same time don't lose or repeat each other's work.
7. Every search that an earlier version saved can still be read.
8. The board has just the latest accepted profile of each person who hasn't since been withdrawn,
   through crashes and merges. `find` and `catch-up` give exactly what testing each of those would.
9. Once `withdraw` has succeeded, no new match is logged for that person until they're sent again,
   even by a catch-up that's under way.
10. Once `merge` has succeeded, the files hold only the id and the pairs of a profile that was
    withdrawn or replaced before it, even after a restore from a backup of any age. Where it can't make
    sure of that, it exits with 3 and names the file. The counts that earlier versions made are the one
    exception.
11. A rename changes only what a search is called. It fits the same people, and isn't recorded again
    with anyone whom it had under an earlier id. Whatever crashes or runs at the same time, it's saved
    under just one of its two ids, and under the new one once `rename` has succeeded. A search that
    takes a used id is another search, with its own pairs. But while it has that id, it isn't logged
    with those who were logged under it.
12. Neither a stream of short commands nor one that's suspended while it waits holds up the others for
    long. Waiting commands get in between batches, and a suspended one finishes once it's resumed.

## Other rules that a user would notice
**Ids and queries**
- An id is one word with no control characters, and its case counts. A keyword's case doesn't.
- A query can't name a skill that has a double quote in it. Outside quotes, a digit is a decimal one,
  so `²` needs quotes.
- Parentheses and `not` can nest 100 deep.
- A skill's refusal gives the column where it starts. No column counts the ignored invisible characters.
- Any kind of space, such as a no-break one, counts as a plain space: in a skill, in a query, and around
  the id in `load`, where a line of nothing but spaces is blank. Skills ignore extra spaces, and a search
  is saved with plain ones. In a query or in `load`, a line separator such as U+2028 isn't a space.
- An older search keeps its text in `list`, and works without the quotes that it would now need. If it has
  an unusual space next to a keyword, the two words are read as one skill until it's saved again. A skill
  that's a keyword but for invisible characters is still a skill, and one that's nothing else is a
  skill that only a profile with a blank one has.

**Changing searches**
- `load` refuses a file that has an id twice, and `remove` refuses an id that isn't saved. If the old
  id isn't saved and the new one is, as when a rename is repeated, `rename` names both.
- `load` ignores byte-order marks at the start of any line. One that's anywhere else in an id stays.
- `load` accepts a last line with no line break, so a file that's cut short can save half a query.
- A search keeps its pairs when it's edited, or removed and saved again under the id that it had last.
  So its employer doesn't hear about a profile a second time.

**Profiles and matches**
- A profile needs `id` and `skills`, and may have a whole `salary` of 0 or more. Any other field is
  refused. A profile with no salary is in no range, so it fits `not salary 0..`.
- A line that isn't a profile is reported and skipped, and the rest are matched.
- A profile whose id comes again is matched again, as it is now. Each version in one input is matched,
  and the last stays on the board. It's unchanged if it has the same salary and skills, however those
  are ordered or spelled.
- `record` prints a match only once it's durable. A crash can come in between, so the log may have
  matches that were never printed.
- A profile's new matches are in the order of the searches' ids.
- `record` commits what has arrived, a buffer at a time. Each batch sees the searches as they are
  then. `preview` uses those that were saved when it started.
- `catch-up` goes through the board once, and checks the ids that it was given in its first batch. A
  search that's saved or edited meanwhile is only matched against the rest. One that's renamed is passed
  over if it was asked for by its id, and goes on as the new id in `--all`.
- `withdraw` counts an id that's given twice once. It refuses someone who isn't on the board, even if an
  earlier version recorded them.

**Filing**
- The terms are skills, salary bands of 10,000, and `everyone`, for a search that needs no other.
- Of the parts joined by `and`, the one whose terms have the lowest total count is chosen. A tie goes
  to fewer terms, and then to the first written.
- A search keeps its filing until it's renamed or its segment is merged. Only changes to the searches
  and `merge` do that, so run `merge` after the first profiles have come in. Saving the same text again
  does nothing.
- Someone whom an earlier version counted counts twice once they're sent again, also where `status` says
  how many profiles a segment was filed by. What it counted under a spelling with an invisible character
  stays under that spelling, which only affects filing.

**The store**
- `init` leaves a store alone, and refuses any other folder that isn't empty.
- A store that a later version has made or changed is refused with exit code 3. Reading an earlier
  version's store, or a command that finds nothing to change, leaves it open to that version.
- After exit code 3, the change or the last batch may or may not have been made. Repeating it is safe.
- `record` and `catch-up` report another's log even if they have no profile to match, and leave that
  file as it is. A log counts as another's even if that copy recorded the very same matches.
- The next batch cuts off whatever comes after this store's last match. If the store has no match yet,
  that's any log.
- Any change removes a file whose name the store has used or is about to, such as segment-000012, even if
  it's the owner's. If it can't, `merge` exits with 3, and other changes only warn.
- A merge that names a file which it wasn't sure of has still merged, and erased the others.
- A command that has waited 10 s for a turn says so once, and goes on waiting. One that was suspended
  while it waited goes ahead of those who come after it's resumed.
