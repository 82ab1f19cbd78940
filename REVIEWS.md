# Reviews

## 2027-01-07, of 6401b14
One bug, which takes a restore from a backup. No wrong, lost or repeated match was found, apart from
the gaps that the project already names.

### Bug: after a backup is copied over the store, `merge` doesn't erase a withdrawn profile

    standing init
    echo '{"id":"ada","skills":["secret-skill"]}' | standing record
    cp -a standing-store backup
    for i in $(seq 12); do echo "{\"id\":\"p$i\",\"skills\":[\"rust\"]}" | standing record; done
    cp -a backup/. standing-store/
    standing withdraw ada
    standing merge
    grep -ls secret-skill standing-store/*

**The right answer:** `grep` finds nothing, or else `merge` fails. By rule 11, once `merge` has succeeded
the files hold only a withdrawn person's id and pairs, and its one exception is old counts. The whole
backup was restored while no command ran. NOTES.md excuses an older manifest from rules 4 and 5 only.

**What it did:** `withdraw` and `merge` exit with 0 and print nothing. `grep` finds Ada's skill in
ledger-000019, which the store wrote itself, and a second `merge` leaves it too. The same happens with
`tar xf` over the folder. It doesn't if the folder is removed before the restore, but README.md doesn't
ask for that.

### For the owner to decide
Each of these is a known limit. Each was seen, with exit code 0 unless it says otherwise.

1. **A rename to a used id hides people from the search** (the open question in NOTES.md). Ada is logged
   with `web`, which is `react`. Run `remove web` and `rename be web`, where `be` is `rust`. Ada now sends
   `rust`, and neither `record` nor `catch-up web` logs her, though this search has never had her. Rename
   it back, and `catch-up be` does. The ticket says that a rename changes only what a search is called.
   A new search that's saved under a freed id misses people in the same way.
2. **The build from before `rename` still opens a store that has had one.** README.md warns that it would
   repeat pairs. The builds from before the board refuse such a store.
3. **Some slips and invisible characters still change the answer.** `rust and 90000..140000`, with
   `salary` forgotten, is saved with the range as a skill, and misses someone with rust and 100000. A
   profile whose `php` is wrapped in U+202A and U+202C is logged for good under `not php`. `load` keeps a
   U+200B at the start of an id, so `list` shows what looks like `zw`, and `remove zw` exits with 1.

Earlier tickets have dealt with these four, and they behave as README.md and NOTES.md say:
- `load` of a file that's cut short saved `rust and not javascript` as `rust and not java`.
- With an older manifest put back, `log` lost Ada's match, and Bo's then got its number.
- After `cp -al`, recording in both copies lost one's match. That copy's `log` exits with 3.
- `a and b or a and c` was filed under `b` and `c`, 10 profiles in all, where `a` had 6.

### What was tried, and held
- 200 random runs of 300 commands against a separate model in Python. They passed a few ids around by
  `save`, `remove` and `rename`, among `record`, `catch-up`, `find`, `withdraw`, `merge` and an open `record`.
- Two minutes of six commands at a time, with about 3,900 kills. Each search had just one id, no
  pair was repeated or missing, and a last `withdraw` and `merge` left no skill in any file.
- Stores written by three earlier builds, and then renamed in, recorded to, merged and caught up.
- Odd ids, queries, salaries and JSON, and nesting of 100 and 101. Each file cut short, a store reached by a
  link or inside another, and the program piped into itself. A link out of the store's folder is refused.
- A million searches with a million profiles. `rename` took 16 ms, and a command beside a long `record` or
  `catch-up --all` waited up to 5 s. A catch-up slows as people's pairs add up: with 20,000 profiles that
  fit every search, the first took 0.2 s and the hundredth 2.3 s.

## 2027-01-07, of 8771859
This looked where the review above didn't. One more bug, which is a wait and loses no data.

### Bug: previews that keep overlapping hold off `withdraw` and `save` for as long as they go on

    standing init
    seq 1000000 | sed 's/.*/s& skill-&/' | standing load -
    echo '{"id":"ada","skills":["skill-7"]}' > ada.json
    standing record ada.json
    for i in $(seq 8); do
      timeout 180 sh -c 'while :; do standing preview ada.json; done' > /dev/null 2>&1 &
    done
    sleep 2
    time standing withdraw ada

**The right answer:** `withdraw` ends within a second or so. It takes milliseconds alone, and each preview is
short, so it need only wait for those that had started. README.md says that waiting commands get their
turn, and the board's ticket that withdrawing one profile "must stay quick, and so must `save`". A site
that runs `preview` for each visitor, on eight workers, would give this load.

**What it did:** on 4 cores, `withdraw` took 178 s, and ended only when the previews stopped. Meanwhile it
printed "waiting for the lock on standing-store/: end the run that has it". It did the same twice with 16
loops. In shorter runs, `save` also waited until the loops ended, and so did `withdraw` with 100,000
searches and 16 loops. It's a matter of chance: one `record` got in after 0.5 s, and with 4 loops the
changes took 0.3 to 1.8 s. It takes previews that have few candidates. Beside 64 loops of `find` or of
previews of `invent`'s data, or 48 of `status` or `log`, `save` took about a second at most.

### For the owner to decide
Each was seen, with exit code 0 unless it says otherwise.

1. **A `record` that's under way undoes a withdrawal.** Ada is on the board, and is also the last of 200,001
   lines in a file. Start `record` on it, and a second later run `withdraw ada` and `merge`, which succeed.
   The `record` then logs a new match for her and puts her back on the board, though nobody sent her
   after she left. Rule 10 holds only if a profile is "sent" when `record` gets to its line.
2. **A command that's suspended while it waits slows every batch.** With one `status` stopped there, as by
   Ctrl-Z, recording 200,000 profiles took 121 s and not 3.7 s, with no message. NOTES.md gives the pauses.
3. **Turkish capitals don't count as the same letters.** A profile with `İngilizce` misses `ingilizce`, and is
   logged for good under `not ingilizce`. `YAZILIM` misses `yazılım`. That's Unicode's default rule, but
   NOTES.md says only that skills ignore case.
4. **`load` takes some slips for searches.** `not java`, with the id forgotten, is saved as `java` under the
   id `not`. The comment `# backend` is a search too. A query that a spreadsheet has put in quotes,
   `"not php"`, is saved as one skill.
5. **Three needless refusals, which change nothing.** `--store DIR/.` exits with 3, though `.` and `DIR/./`
   work. `load` exits with 1 if only a no-break or ideographic space follows the id. An open `record` exits
   with 3 at its next profile if the folder has been replaced by a backup from straight after `init`.

### What was tried, and held
- 40 random runs against a separate model, on stores large enough for many blocks and batches: up to 2,600
  profiles on the board and a log of 26 MB, read from random points. They had ids of up to 5 KB, in several
  scripts, skills that look like the files' own keys, and salaries at the bands' edges and at the maximum.
- Each character that has a case or a decomposed form in Unicode 14, in all its forms. Only `ı` missed.
- Queries of 500,000 terms, or of 200,000 nested 99 deep, with a profile of 300,000 skills: 3 s at most.
- An open `record` through 5,000 renames of one search. It repeated no pair, and held 8 files and 3 MB.
- 300 `record` commands at once. Closed, full and non-blocking streams, and signals in the middle of a line.
- Writes refused at seven file sizes and then repeated, and each 4 KB of a store zeroed in turn.
- Ids that look like options, odd names for the store, and other people's files that look temporary.
