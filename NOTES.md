# Notes

## Open questions
- **What does it mean when a profile's id comes again?** SPEC.md only says that a pair is never
  recorded twice. We match the profile again, as it is now, against the searches as they are now,
  and record only the pairs that are new. So resending after a crash is safe, and an updated profile
  can reach more employers. Ignoring a repeated id would be the other reading.
- **Is an edited search a new search?** We say no: a pair is two ids. An employer who replaces a
  search, or removes it and saves it again under the same id, doesn't hear again about a profile.

## Rules that must always hold
1. A profile matches exactly the searches that testing each one would find, including searches made
   only of exclusions.
2. A search that requires several terms is filed under the rarest. A merge chooses again from the
   newest counts, and never changes what matches.
3. The same search and profile are never recorded twice, whatever crashes or is sent again.
4. A search or a match that has been acknowledged is never lost, and a removed search never returns.
5. A damaged file is reported. It's never taken for an empty one, or for other data.
6. Commands that run at the same time don't lose or repeat each other's work.
