# standing

Saved searches in reverse. Employers save searches, and each new profile is matched against all of
them at once. A search is filed under a few rare terms, at least one of which any match must have,
so a profile is only checked against the searches under its own terms. New matches go in a log.

Build it with `stet build -o standing`, put it on your PATH, and then:

    standing init
    standing save backend 'sql and (rust or go) and salary 90000..140000'
    standing save no-php 'not php'
    echo '{"id":"ada","skills":["SQL","Rust"],"salary":120000}' | standing record

That prints each new match's number, profile and search. Sending Ada again prints none.

    1	ada	backend
    2	ada	no-php

To see a merge improve the filing, compare the candidates that the two previews report:

    standing invent searches 100000 | standing load -
    standing invent profiles 1000 | standing record > /dev/null
    standing invent profiles 100 --seed 2 | standing preview > /dev/null
    standing merge
    standing invent profiles 100 --seed 2 | standing preview > /dev/null

## Commands
The store is the folder standing-store, or the one that `--store DIR` names.

| Command | What it does |
|-|-|
| `init` | Makes an empty store |
| `save ID QUERY` | Saves a search, or replaces the one with that id |
| `load FILE` | Saves a line of `ID QUERY` for each search, all or none. `-` is standard input |
| `remove ID...` | Removes searches, all or none |
| `list` | Prints each search, and the terms that it's filed under |
| `record [FILE]` | Matches profiles, one JSON object to a line, and logs and prints the new pairs |
| `preview [FILE]` | Prints every search that each profile fits, and records nothing |
| `log [--after N]` | Prints the log. To follow it, pass the last number that you handled |
| `merge` | Merges all the segments, and files every search by the newest counts |
| `status` | Prints the totals and the files |
| `invent searches\|profiles COUNT [--seed N]` | Prints made-up input |

A query joins skills with `not`, `and` and `or`, which bind in that order, and parentheses. Quote a
skill that has a space or is a keyword, as in `"machine learning"`. A range is `salary 90000..140000`,
`salary 90000..` or `salary ..140000`, and includes its ends.

The exit code is 1 for a refused search, id or profile, 2 for a wrong command line, and 3 if the
store or another file can't be used.

## The files
- **segment-N** has searches, and their lists by term. It never changes once it's sealed.
- **ledger-N** is sealed too. It has the terms' counts, and where each profile is in the log.
- **matches** is the log, which only grows.
- **manifest** names the live segments and ledgers, and says where the log ends. Replacing it is
  what commits a change, so the log and the ledgers can't disagree after a crash.

Small segments and ledgers merge by themselves. Everything is read through a checksum.

With a million made-up searches, `load` took 5 s and `merge` 3 s. The merge cut the candidates for a
profile from 105,000 to 27,000, of which 6,000 matched. A profile then took 12 ms in a run of 1,000,
in 330 MB. A run keeps the searches that it has read in memory, and a merge the file that it writes.

## What's proved, and what's tested
Proved, for every query, profile and set of counts:
- A profile that fits a search has one of the terms that the search is filed under, even if the
  search has only exclusions.
- Those terms are together no more common than any skill that the search requires with `and`.
- In memory, filing a search makes it a candidate for every profile that fits it, and leaves the
  other searches' lists alone. Matching returns exactly the candidates that the profile fits.
- Given the searches already recorded for a profile, just those are left out of its new matches.

Only tested:
- Reading queries and profiles, counting terms, writing the lists to segments and reading them back,
  and merging. Generated runs are compared with a plain model, and a large one with a check of every
  search in Python.
- Finding what's already recorded, and so that no pair is recorded twice or lost. The tests kill the
  program, cut the power and fail the disk at its file operations, and run commands side by side.
- That a damaged file is reported when its damaged part is read.
