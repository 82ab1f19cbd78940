# Notes

## Open questions
None.

## Rules that must always hold
1. A profile matches exactly the searches that testing each one would find, including searches made
   only of exclusions, and in old stores too. The six invisible characters that README.md lists
   never change the answer.
2. A search that requires several terms is filed under the rarest. A merge chooses again from the
   newest counts, and never changes what matches.
3. The same search and profile are never recorded twice, whatever crashes or is sent again, and
   whichever of `record` and `catch-up` finds them, also when they run at once. A renamed search is
   the same search, so it isn't recorded again with anyone whom it had under an earlier id.
   That holds on going back a version too: every earlier one refuses a store that this one has changed.
4. A search or a match that has been acknowledged is never lost, and a removed search never returns.
5. A damaged file is reported. It's never taken for an empty one, or for other data.
6. Commands that run at the same time don't lose or repeat each other's work.
7. Every search that an earlier version saved can still be read.
8. A log that another copy has rewritten is reported, never shown as this store's.
9. The board has just the latest accepted profile of each person who hasn't since been withdrawn,
   through crashes and merges. `find` and `catch-up` give exactly what testing each of those would.
10. Once `withdraw` has succeeded, no new match is logged for that person until they're sent again,
    even by a catch-up that's under way. A profile is *sent* when `record` gets to its line.
11. Once `merge` has succeeded, the files hold only the id and the pairs of a profile that was
    withdrawn or replaced before it, even after a restore from a backup of any age. Where it can't make
    sure of that, it exits with 3 and names the file. The counts that earlier versions made are the one
    exception.
12. A rename changes only what a search is called. It's still the same search, and fits the same people.
    The one exception: a search that takes a used id isn't logged, while it has that id, with those who
    were logged under it.
13. Whatever crashes or runs at the same time, a search that's being renamed is saved under just one of
    its two ids, and under the new one once `rename` has succeeded.
14. Neither a stream of short commands nor one that's suspended while it waits holds up the others for
    long. Waiting commands get in between batches, and a suspended one finishes once it's resumed.

## Other rules that a user would notice
- An id is one word with no control characters, and its case counts. Skills and keywords ignore case,
  and skills also ignore extra spaces. A query can't name a skill that has a double quote in it.
- Case follows Unicode's default rule, whatever the language. Invisible characters other than the six count.
- A range without `salary` is a skill.
- Outside quotes, a digit is a decimal one, so `²` needs quotes. A refusal gives the column where the
  skill starts. A search that was saved without the quotes that it now needs keeps its meaning.
- Any kind of space, such as a no-break one, counts as a plain space, and a search is saved with plain
  ones. If `list` shows an older search with another kind next to a keyword, save it again: until
  then the two words are read as one skill.
- An older search keeps its invisible characters in `list`. If its skill is a keyword without them,
  it's still a skill. If nothing is left, it's a skill that only a profile with a blank one has.
- A refusal's column doesn't count invisible characters.
- A profile needs `id` and `skills`, and may have a whole `salary` of 0 or more. Any other field is
  refused. A profile with no salary is in no range, so it fits `not salary 0..`.
- A line that isn't a profile is reported and skipped. The rest are matched, and the exit code is 1.
- Parentheses and `not` can nest 100 deep.
- A search isn't matched against earlier profiles, unless it's caught up or they're sent again.
- A profile whose id comes again is matched again, as it is now, and only the new pairs are recorded.
  Each version in one input is matched, and the last stays on the board.
- A profile is unchanged if it has the same salary and skills, however those are ordered or spelled.
- `withdraw` counts an id that's given twice once. Someone whom only an earlier version recorded isn't
  on the board, so it refuses them.
- A search keeps its pairs when it's edited, renamed, or removed and saved again under the id that it
  had last. So its employer doesn't hear about a profile a second time.
- A search that's saved under an id that a rename has freed is another search. What's logged for one of
  the two doesn't count for the other, but the same two ids are never logged twice.
- Each profile on the board counts once, with the terms that it has now. What earlier versions counted
  is added to that, so someone whom they recorded counts twice once they're sent again. `status` says
  how many profiles a segment was filed by in the same way.
- What an earlier version counted under a spelling with an invisible character stays there, which only
  affects filing.
- The terms are skills, salary bands of 10,000, and `everyone`. A range counts as its bands if it
  touches at most 8. A search that needs no term is filed under `everyone`.
- Of the parts joined by `and`, the one whose terms have the lowest total count is chosen. A tie goes
  to fewer terms, and then to the first written. An `or` takes the choices of all its parts.
- Each alternative of an `or` chooses its terms by itself. So `a and b or a and c` can be filed under
  `b` and `c` though `a` is rarer than the two together. That costs candidates, and never a match.
- A search keeps its filing until it's renamed or its segment is merged. Only changes to the searches
  and `merge` do that, so run `merge` after the first profiles have come in. Saving the same text again
  does nothing.
- `record` prints a match only once it's durable. A crash can come in between, so the log may have
  matches that were never printed. A profile's new matches are in the order of the searches' ids.
- `record` commits what has arrived, a buffer at a time. Each batch sees the searches as they are
  then. `preview` uses those that were saved when it started.
- `catch-up` goes through the board once, in the order of the ids, and checks the ids that it was given
  in its first batch. A search that's saved or edited meanwhile is only matched against the rest.
  One that's renamed is passed over if it was asked for by its id, and goes on as the new id in `--all`.
- `record` and `catch-up` report another's log even if they have no profile to match, and leave that
  file as it is. A log counts as another's even if that copy recorded the very same matches.
- Whatever comes after this store's last match is taken for a crash's leftovers, even if a copy wrote
  it. `log` doesn't show it, and the next batch cuts it off. If the store has no match yet, that's any log.
- A command that was suspended while it waited goes ahead of those who come after it's resumed.
- A command that has waited 10 s for a turn says so once, and goes on waiting.
- Ledgers merge by themselves, so a rare `record` or `withdraw` is slow.
- `merge` exits with 3 if it can't remove a file that it has replaced. Other changes only warn.
- After exit code 3, the change or the last batch may or may not have been made. Repeating it is safe.
- `load` has no comments, and a line's first word is always its id. Any kind of space may come before
  or after that, and a line of nothing but spaces is blank. A line separator such as U+2028 isn't a space.
- `load` refuses a file that has an id twice, and `remove` refuses an id that isn't saved.
- If the old id isn't saved and the new one is, as when a rename is repeated, `rename` names both.
- `load` ignores byte-order marks at the start of any line. One that's anywhere else in an id stays.
- `load` accepts a last line with no line break, so a file that's cut short can save half a query.
- An older manifest that's put back may pass for a crash, which is an exception to rules 4 and 5.
- A store that a later version has made or changed is refused with exit code 3. Reading an earlier
  version's store, or a command that finds nothing to change, leaves it open to that version.
- `init` leaves a store alone, and refuses any other folder that isn't empty.
- Other files in the store's folder are left alone, unless one has a name that the store has used or
  is about to, such as segment-000012. A copy of a table under another name is the owner's, whatever it holds.
- A merge that names a file which it wasn't sure of has still merged, and erased the others.
