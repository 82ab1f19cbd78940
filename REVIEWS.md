# Reviews

## 2027-01-07, of 6401b14
One bug, which takes a restore from a backup. No wrong, lost or repeated match was found, apart from
the gaps that the project already names.

### Bug: after a backup is copied over the store, `merge` doesn't erase a withdrawn profile

    standing init
    echo '{"id":"ada","skills":["secret-skill"]}' | standing record
    cp -a standing-store backup
    for i in $(seq 12); do echo "{\"id\":\"p$i\",\"skills\":[\"rust\"]}" | standing record; done
    cp -a backup/. standing-store/
    standing withdraw ada
    standing merge
    grep -ls secret-skill standing-store/*

**The right answer:** `grep` finds nothing, or else `merge` fails. By rule 11, once `merge` has succeeded
the files hold only a withdrawn person's id and pairs, and its one exception is old counts. The whole
backup was restored while no command ran. NOTES.md excuses an older manifest from rules 4 and 5 only.

**What it did:** `withdraw` and `merge` exit with 0 and print nothing. `grep` finds Ada's skill in
ledger-000019, which the store wrote itself, and a second `merge` leaves it too. The same happens with
`tar xf` over the folder. It doesn't if the folder is removed before the restore, but README.md doesn't
ask for that.

### For the owner to decide
Each of these is a known limit. Each was seen, with exit code 0 unless it says otherwise.

1. **A rename to a used id hides people from the search** (the open question in NOTES.md). Ada is logged
   with `web`, which is `react`. Run `remove web` and `rename be web`, where `be` is `rust`. Ada now sends
   `rust`, and neither `record` nor `catch-up web` logs her, though this search has never had her. Rename
   it back, and `catch-up be` does. The ticket says that a rename changes only what a search is called.
   A new search that's saved under a freed id misses people in the same way.
2. **The build from before `rename` still opens a store that has had one.** README.md warns that it would
   repeat pairs. The builds from before the board refuse such a store.
3. **Some slips and invisible characters still change the answer.** `rust and 90000..140000`, with
   `salary` forgotten, is saved with the range as a skill, and misses someone with rust and 100000. A
   profile whose `php` is wrapped in U+202A and U+202C is logged for good under `not php`. `load` keeps a
   U+200B at the start of an id, so `list` shows what looks like `zw`, and `remove zw` exits with 1.

Earlier tickets have dealt with these four, and they behave as README.md and NOTES.md say:
- `load` of a file that's cut short saved `rust and not javascript` as `rust and not java`.
- With an older manifest put back, `log` lost Ada's match, and Bo's then got its number.
- After `cp -al`, recording in both copies lost one's match. That copy's `log` exits with 3.
- `a and b or a and c` was filed under `b` and `c`, 10 profiles in all, where `a` had 6.

### What was tried, and held
- 200 random runs of 300 commands against a separate model in Python. They passed a few ids around by
  `save`, `remove` and `rename`, among `record`, `catch-up`, `find`, `withdraw`, `merge` and an open `record`.
- Two minutes of six commands at a time, with about 3,900 kills. Each search had just one id, no
  pair was repeated or missing, and a last `withdraw` and `merge` left no skill in any file.
- Stores written by three earlier builds, and then renamed in, recorded to, merged and caught up.
- Odd ids, queries, salaries and JSON, and nesting of 100 and 101. Each file cut short, a store reached by a
  link or inside another, and the program piped into itself. A link out of the store's folder is refused.
- A million searches with a million profiles. `rename` took 16 ms, and a command beside a long `record` or
  `catch-up --all` waited up to 5 s. A catch-up slows as people's pairs add up: with 20,000 profiles that
  fit every search, the first took 0.2 s and the hundredth 2.3 s.
