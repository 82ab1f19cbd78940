# standing

`standing` tells a job board which saved searches a new profile fits. Employers save searches that
combine skills, exclusions and salary ranges. When a person's profile arrives, it's matched against all
of them at once, and each new match is added to a numbered log, which your own program can follow to
tell the employers.

It stays quick with a million searches because it doesn't check them all. Each search is *filed* under a
few rare terms, at least one of which any match must have. A profile is only checked against the searches
under its own terms, which are its *candidates*. All the data is in one folder, the *store*.

## Getting started
Build it with `stet build -o standing`, and put it on your PATH. Then, in an empty folder, make a store
and save two searches. Each has an id and a query.

    $ standing init
    $ standing save backend 'sql and (rust or go) and salary 90000..140000'
    $ standing save no-php 'not php'

Record a profile, which is one line of JSON. Each new match is printed with its number, the profile's id
and the search's id, separated by tabs. The last line is a summary, which goes to standard error.

    $ echo '{"id":"ada","skills":["SQL","Rust"],"salary":120000}' | standing record
    1	ada	backend
    2	ada	no-php
    profiles: 1, candidates: 2, matches: 2, new: 2

A pair is only logged once. If you send Ada again along with Bo, just Bo's match is new.

    $ echo '{"id":"ada","skills":["SQL","Rust"],"salary":120000}' > people.jsonl
    $ echo '{"id":"bo","skills":["SQL","Go","PHP"],"salary":95000}' >> people.jsonl
    $ standing record people.jsonl
    3	bo	backend
    profiles: 2, candidates: 4, matches: 3, new: 1

To follow the log, remember the last number that you handled, and ask for what came after it. The command
prints what's there and ends, so run it again whenever you want the latest.

    $ standing log --after 0
    1	ada	backend
    2	ada	no-php
    3	bo	backend
    $ standing log --after 2
    3	bo	backend
    $ standing log --after 3

## What's proved, and what's only tested
SPEC.md makes three promises. Each is proved in parts, and is only tested as a whole, since no proof covers
what a file holds, a crash, or two commands at once.

1. **A profile matches exactly the searches that testing each one would find.** It's proved that, in
   memory, a search is a candidate for every profile that fits it, even if it has only exclusions, and
   that the matches are exactly the candidates that fit. Reading queries and profiles is only tested,
   and so is writing the searches to files and reading them back.
2. **A search that requires several terms is filed under the rarest.** It's proved that, by the counts
   that were looked up, the chosen terms are together no more common than any skill that the search
   requires with `and`. Saving those counts, and finding the right ones later, is only tested.
3. **A restart never records the same search and profile twice.** This is only tested, by killing the
   program, cutting the power and failing the disk. What's proved is one step: before a profile's matches
   are logged, any search id that was found in the log for that profile is left out.

[The last section](#the-proofs-and-tests-in-detail) has the full account.

## Commands
The store is the folder standing-store, or the one that `--store DIR` names.

| Command | What it does |
|-|-|
| `init` | Makes an empty store |
| `save ID QUERY` | Saves a search, or replaces the one with that id |
| `load FILE` | Saves a line of `ID QUERY` for each search, all or none. `-` is standard input |
| `remove ID...` | Removes searches, all or none |
| `rename OLD NEW` | Gives a search an id that isn't saved. It keeps its query and its pairs |
| `list` | Prints each search, and the terms that it's filed under |
| `record [FILE]` | Matches profiles, one JSON object to a line, logs and prints the new pairs, and puts each profile on the board |
| `preview [FILE]` | Prints every search that each profile fits, and records nothing |
| `find QUERY` | Prints the id of each profile on the board that fits, and changes nothing |
| `catch-up ID...` | Matches those searches against the board, and logs and prints the new pairs. `--all`, in place of ids, is every search |
| `withdraw ID...` | Takes profiles off the board, all or none. Their matches stay in the log |
| `log [--after N]` | Prints the log. To follow it, pass the last number that you handled |
| `merge` | Compacts the store, files every search by the newest counts, and erases withdrawn and replaced profiles |
| `status` | Prints the totals and the files |
| `invent searches\|profiles COUNT [--seed N]` | Prints made-up input |

The exit code is 1 for a refused search, id or profile, 2 for a wrong command line, such as one with
a malformed id, and 3 if the store or another file can't be used.

## Writing searches
A query joins skills with `not`, `and` and `or`, which bind in that order, and parentheses. A range
is `salary 90000..140000`, `salary 90000..` or `salary ..140000`, and includes its ends. Without the
word `salary` it's a skill, so `rust and 90000..140000` is accepted, and looks at nobody's pay.

Outside double quotes, a skill begins with a letter, a digit or a dot. It holds only letters, digits
and combining marks, of any script, and `+ # . / _ -`. So `c++`, `c#`, `.net`, `ci/cd` and `日本語` need
no quotes. Any other skill is refused without them, such as `"r&d"`, `"machine learning"` or a
keyword. That catches slips like `-php` and `rust,go`, but not all: `rust/go` is one skill.

Skills ignore the invisible characters U+00AD, U+200B, U+200E, U+200F, U+2060 and U+FEFF, in profiles
and in searches. A new query has them dropped before it's read, and is saved without them. Any other
invisible character counts, so a profile whose `php` is wrapped in U+202A and U+202C fits `not php`.
Skills ignore case by Unicode's default rule, so the Turkish `İ` and `ı` aren't `i`: `İngilizce` misses
`ingilizce`, and `YAZILIM` misses `yazılım`.

`load` has no comments, and a line's first word is always its id. So `# backend` saves `backend` as `#`,
and `not java`, with its id forgotten, saves `java` as `not`.

## The board
The *board* has the latest profile that `record` accepted for each person, whether or not it matched.
`save` and `load` match nobody by themselves, but a later search can be caught up with the people on the
board, until they withdraw. This goes on from the first example:

    $ standing find 'rust and not php'
    ada
    $ standing save rusty rust
    $ standing catch-up rusty
    4	ada	rusty
    profiles: 2, candidates: 1, matches: 1, new: 1
    $ standing withdraw ada

In `status`, `board` counts the people on it, and `profiles` every id that was ever recorded. `find` and
`catch-up` go in the order of the profiles' ids. A long catch-up commits in batches, and each sees the
searches and the board as they are then. If it's killed, run it again.

A profile is *sent* when `record` gets to its line, and not when the run starts. So a run that's under
way can bring back someone who has just withdrawn, and log matches for them. Withdraw them again after it.

## Renaming
After `rename OLD NEW`, new matches have NEW, and the log's lines with OLD stay as they are. It's still
the same search, so nobody who was logged with it under an earlier id is logged for it again.

OLD is then free for another search. The log never has the same profile and search id twice, so while
a search has an id that another once had, it doesn't hear of those who were logged with that id.
That goes for an id that it took by `save` or by `rename`. `find` still shows them.

## Merging
Searches are filed by counts of how common each term is. The counts follow the board: each profile counts
once, with the terms that it has now. `merge` files every search again by the newest counts. To see that
improve the filing, compare the candidates that these two previews report:

    standing invent searches 100000 | standing load -
    standing invent profiles 1000 | standing record > /dev/null
    standing invent profiles 100 --seed 2 | standing preview > /dev/null
    standing merge
    standing invent profiles 100 --seed 2 | standing preview > /dev/null

Once `merge` has succeeded, the files have only the id and the pairs of a profile that was withdrawn or
replaced before it. The old files are removed, not overwritten, so a backup, or a command that still has
them open, keeps what they held.

## Running commands at the same time
Commands use the store in the order that they ask for it. Those that only read share a turn, which
lasts until they've opened their files. `record` and `catch-up` go to the back of the line after each
batch, so a busy store slows them.

A command that's suspended while it waits, as by Ctrl-Z, is passed over after about half a second, and
costs nothing more. **One that's suspended during its own turn may hold the others up** until it's
resumed or ended, even if it only reads. A long `record` or `catch-up` is in its own turn most of the time.

A reader that can't write in waiting-room has no place in line, and gets in when it finds the store
free. The order also needs a disk that keeps a file's time to a fraction of a second, which FAT doesn't.

## The files
- **segment-N** has searches, their lists by term, and the earlier ids of those that were renamed. It's
  a *sealed table*, which never changes once it's written.
- **ledger-N** is one too. It has the board, the terms' counts, and where each profile is in the log.
- **matches** is the log, which only grows. Each batch ends with a random stamp.
- **manifest** names the live segments and ledgers, and has the log's end and last stamp. Replacing
  it is what commits a change, so the log and the ledgers can't disagree after a crash.
- **waiting-room** has an empty file, a *ticket*, for each command that's waiting for a turn.

Small segments and ledgers merge by themselves. Each ends with its own number, and everything is read
through a checksum.

## Backups and copies
Back up and restore the folder as a whole, while no command is changing it, and not by hard links.
**An older manifest that's put back may pass for a crash.** The next batch then cuts the later matches
off the log, and gives their numbers to others.

A backup that's copied over the folder leaves the store's later tables there, and `merge` removes those
too. It leaves your own files alone, even a copy of a table under another name. But a file that's named
like a table, such as ledger-000019, may be unreadable, or hold a table that's damaged. Then `merge` can't
tell whose it is, so it exits with 3 and names it. Remove it, or rename it if it's yours, and merge again.

If another store or copy has replaced the log, or rewritten it from some point to its end, the stamp
is gone. `log`, `record` and `catch-up` then say that it's damaged, exit with 3, and print and add no
match. That's what happens to one of two copies made by `cp -al` once both have recorded, and the
matches that were written over are lost. Whatever a copy only adds after this store's last match passes
for a crash's leftovers, and is never shown.

## Speed and size
With a million made-up searches, `load` took 5 s and `merge` 3 s. The merge cut the candidates for a
profile from 105,000 to 27,000, of which 6,000 matched. A profile then took 12 ms in a run of 1,000,
in 330 MB. A run keeps the searches that it has read in memory, and a merge the file that it writes.
With a million searches and sixteen loops of `preview`, a `save` took under 0.1 s.

With a million made-up profiles, the ledgers took 110 MB. Recording or withdrawing one took about 12 ms,
and so did `save`. `find` took 1 s, and `catch-up` 6 s for a search that 4,000 fit and 16 s for one that
most do. `merge` took 1 to 2 s, and so does the rare change that sets off a merge of all the ledgers.
A rename takes about as long as a `save`.

## Earlier versions
An *earlier version* is a build from before the manifest had a version number.

**A store from an earlier version** still opens, and its pairs stay recorded. It has these limits:
- If it's from before the board, its board starts empty, and a profile joins it when it's next sent. The
  counts that were made then stay for good, with the names of their skills, and the board's are added to them.
- If it's from before there were stamps, another copy's log is only noticed from its next recorded match on.
- `merge` can't tell whose a table is if an earlier version wrote it and a restore has left it behind. So it
  exits with 3 and names the file, as it does for a damaged one.
- Until a segment from an earlier version is merged, a run starts by looking through its skills' names,
  which took 70 ms for a million of them.

**Earlier versions** refuse a store once this one has made or changed it. They exit with 3 and change
nothing, and though they say that its manifest is damaged, it isn't. Going back takes a backup from
before the change, and loses what came since. A store whose renames were all made by an earlier version
is still open to those from before `rename`, which would repeat its pairs, until this version first
changes it, as `merge` does.

## The proofs and tests in detail
The proofs are about one step at a time, in memory or in the calls that it makes. None covers what a
file holds, a crash, or two commands at once. That a command takes the right steps, with the right
values, is only tested unless it's listed as proved. So each rule is proved in parts, and tested as a whole.

**Matching.** Proved, for every query, profile and set of counts:
- A profile that fits a search has one of the terms that the search is filed under, even if the
  search has only exclusions.
- In memory, filing a search makes it a candidate for every profile that fits it, and leaves the
  other searches' lists alone. A profile's matches are exactly the candidates that it fits.
- No two terms have the same name in a file.

Only tested: reading queries and profiles, which includes the skills that need quotes, invisible
characters and older searches. Also writing the lists to segments and reading them back, passing
over a row that a newer segment has replaced, and noticing new segments during a run.

**Filing under the rarest.** Proved:
- The chosen terms are together no more common than any skill, `or` group or salary range that the
  search requires with `and`. A range only counts if it touches at most 8 bands of 10,000.
- An `or` counts as the rarest choice for each of its parts, added up. So `a and b or a and c` may be
  filed under `b` and `c`, though `a` is rarer than the two together.
- Every term that the choice depends on has been looked up, even under a `not`. A lookup asks each
  ledger that it was given, and adds up their answers.
- Changing a profile in memory takes one from the count of each term that the old one had, adds one
  for each that the new one has, and changes no other count.

Only tested: ties, finding the old profile, and saving the counts and opening the right ledgers.

**Never twice.** Proved:
- No *entry*, which is what the log has for one profile's new matches, has a search id twice.
- Before an entry is added, each ledger is asked for the profile's earlier ones, and all are read. The
  new entry has just the matches that aren't in them under the same id, or under an earlier id in
  the search's history. The check for earlier ids assumes that the log has no repeat already.
- The ledger is told where the new entry is. When it's sealed, each such place that it then has is
  passed to its table.

Only tested: that `record` hands every match to this check, that `record` and `catch-up` give it the
searches' histories, and that the ledger forgets no entry before it's sealed. Also that tables and the
log give back what was put in them. So it's only tested that no pair is ever recorded twice or lost.

**Renaming.** Proved:
- A rename goes ahead only if it has looked up the new id and found no search. It asks for just two
  things, in one segment: to remove the old id, and to save the same query under the new one.
- A search's *history* says which ids it had, and for which stretches of the log. Adding the old id to
  a history in memory keeps the stretches that were there, and adds only the latest.

Only tested: looking up the two ids, moving the history to the new id, and giving the old id a fresh
one. Also writing all that and reading it back, even after merges, and noticing a rename during a run.
So it's only tested that a renamed search fits the same people and repeats no pair, and that it has
just one id after a crash or beside another command.

**The board.** Proved:
- A batch of `record` hands each of its profiles to the ledger before that's sealed. Each change that
  the ledger then has is passed to its table.
- `withdraw` seals nothing until it has found each of its ids on the board and asked for its removal,
  and it asks for no other's.
- A batch of `catch-up` only records for profiles that it has just read from the board, and only what
  the matcher found for them. It passes over none that it has read. `find` starts no change.

Only tested: that reading the board, by id, whole or in batches, gives each person's latest profile
and nobody who has withdrawn. So what `find` prints is only tested, and so is that a catch-up covers
the whole board and stops logging for someone who withdraws. Also following the searches that it was
given, that no command but `record` puts a profile on the board, that an unchanged profile adds
nothing, and the number in `status`.

**Merges.** Proved, if the old tables are sorted and each read gives what the table holds:
- A merge of ledgers passes the new table the place of every entry of every profile, and each term's
  total if that isn't 0. Of the board, it passes each id's newest row and no older one. It keeps the
  withdrawals unless it takes in the oldest ledger.
- A merge of segments files again the newest row of each search, and no replaced or removed one. It
  keeps the removals unless it takes in the oldest segment.

Only tested: writing the new table and putting it in the old ones' place, when to merge, and that no
file is left with what a withdrawn or replaced profile said, even after a restore.

**Commits, damage and the log.** Proved:
- A change asks for the exclusive lock before it reads the manifest, and clears away unused files
  only after any new manifest has been saved. Apart from `init`, nothing else calls for that save.
- Only the function that waits for a turn calls `io.lock`, which is how the store's lock is taken.
- Each manifest that's saved has this version's number, and none with a later number is accepted.
- A table is cleared away only if the manifest doesn't have it, and its name is one that the store
  could have given by now, or would give to one of its next ten tables. Or else the file has been
  examined, and found to be the table that was sealed under that name. The examining is only tested.
- A batch calls for the log's sync after its last entry, and before it returns to be committed.
- Before a batch cuts the log or adds to it, the file is locked, and the manifest's stamp is found
  where the log should end. A reader hands on a group of entries only if it finds that stamp after
  reading them. Neither protects a store that has no stamp yet.
- The function that reads a value from a file returns it only if it has the expected checksum.
- `log` starts at a point numbered no later than `--after`, and asks for all up to the manifest's end.

Only tested: that the locks are held for long enough, that waiting commands get their turns soon and in
order, that what's acknowledged survives, and that leftovers do get cleared away. Also that every value
is read through the checksum, that damage is reported, that another copy's log never has the stamp, and
what `log` prints. That earlier versions refuse the store is tested with a copy of their manifest's layout.

**Checked at run time:** checksums, that a table's keys are written in order, and that an entry has
the expected profile or number. Damage is noticed only when its part of a file is read. Another
store's entries would pass for sound if they were spliced into the log, lined up, and left its end alone.

**The tests:**
- Generated and long seeded runs are compared with a plain model: the matches, the log, the totals,
  the board, what each search is filed under, and the number of candidates.
- Simulations kill the program, cut the power and fail the disk at its file operations, and run
  commands side by side, which includes withdrawals, edits and renames during a long catch-up. They
  also time commands beside loops of others and beside suspended ones, and restore backups over a store.
- Each byte of a small store is changed in turn, and stores from earlier versions are read.
- Every kind of space, punctuation and ignored character is tried in searches and skills, and every
  kind of space around the ids in `load`.
- A copy's log is put in a store's place from each byte on, during a batch and during a read. Two
  hard-linked copies record at once.
- The bytes that a lookup reads are counted, and so are those that it takes to notice another's log.
- Scripts kill the built program and compare its log with a check of every search in Python, read a
  log of 15 MB from many points, send very long lines, load two million searches, put a million
  profiles on the board, and time changes beside sixteen loops of previews and beside suspended commands.
