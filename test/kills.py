#!/usr/bin/env python3
"""Kills real runs partway through, and compares what's left with testing every search in Python."""
import json
import os
import random
import re
import subprocess
import time

PROGRAM = os.environ["PROGRAM"]


def run(*arguments, text=None):
    return subprocess.run([PROGRAM, *arguments], input=text, check=True, text=True,
                          stdout=subprocess.PIPE).stdout


def to_python(token):
    word = token.group()
    if word in ("and", "or", "not"):
        return word
    if word.startswith("salary "):
        low, high = word.split()[1].split("..")
        return f"(salary is not None and {low} <= salary <= {high})"
    return "(%r in skills)" % word.strip('"')


def compile_search(line):
    name, query = line.split(" ", 1)
    source = re.sub(r'salary \d+\.\.\d+|"[^"]*"|[^ ()]+', to_python, query)
    return name, eval("lambda skills, salary: " + source)


def pairs_of(search_lines, profile_lines):
    searches = [compile_search(line) for line in search_lines]
    pairs = set()
    for profile in map(json.loads, profile_lines):
        skills, salary = set(profile["skills"]), profile.get("salary")
        pairs.update((profile["id"], name) for name, fits in searches if fits(skills, salary))
    return pairs


def finish_after_kills(command, rival):
    """Kills it and rival(attempt) again and again, lets it finish, and returns what it printed."""
    printed = []
    for attempt in range(20):
        with open("out", "w") as out:
            runs = [subprocess.Popen([PROGRAM, *command], stdout=out),
                    subprocess.Popen([PROGRAM, *rival(attempt)], stdout=subprocess.DEVNULL)]
            for process in runs:
                time.sleep(random.uniform(0, 0.01 * attempt))
                process.kill()
            for process in runs:
                assert process.wait() in (0, -9)
        with open("out") as out:
            printed += [line for line in out if line.endswith("\n")]
    return printed + run(*command).splitlines(keepends=True)


def check_log(expected, printed):
    log = run("log").splitlines(keepends=True)
    rows = [line.split() for line in log]
    assert [int(row[0]) for row in rows] == list(range(1, len(rows) + 1)), "the numbers have a gap"
    assert sorted((row[1], row[2]) for row in rows) == sorted(expected), "the log is wrong"
    assert len(set(printed)) == len(printed), "a match was printed twice"
    assert set(printed) <= set(log), "a match was printed and then lost"


def saved_queries():
    return dict(line.split("\t")[:2] for line in run("list").splitlines())


def write_lines(name, lines):
    with open(name, "w") as file:
        file.writelines(line + "\n" for line in lines)


search_lines = run("invent", "searches", "3000").splitlines()
profile_lines = run("invent", "profiles", "6000").splitlines()
write_lines("profiles", profile_lines)
expected = pairs_of(search_lines, profile_lines)
assert len(expected) > 10000, "too few matches to show anything"

run("init")
for part in (search_lines[:2500], search_lines[2500:2950], search_lines[2950:]):
    run("load", "-", text="\n".join(part))

random.seed(1)
record = ["record", "profiles"]
printed = finish_after_kills(record, lambda attempt: ["merge"] if attempt > 5 else record)
check_log(expected, printed)

# Some people change, and some leave.
changed = run("invent", "profiles", "1000", "--seed", "2").replace('"p2-', '"p1-').splitlines()
write_lines("changed", changed)
printed += finish_after_kills(["record", "changed"], lambda _: ["merge"])
expected |= pairs_of(search_lines, changed)
board = {json.loads(line)["id"]: line for line in profile_lines + changed}
leavers = random.sample(sorted(board), 500)
run("withdraw", *leavers)
for leaver in leavers:
    del board[leaver]

# New searches are caught up by name and then all together, while some of the board is sent again.
late_lines = run("invent", "searches", "1000", "--seed", "2").splitlines()
run("load", "-", text="\n".join(late_lines))
named = ["catch-up"] + [line.split()[0] for line in late_lines[:500]]
printed += finish_after_kills(named, lambda attempt: ["merge"] if attempt % 2 else named)
check_log(expected | pairs_of(late_lines[:500], board.values()), printed)

write_lines("again", random.sample(list(board.values()), 3000))
printed += finish_after_kills(["catch-up", "--all"], lambda _: ["record", "again"])
check_log(expected | pairs_of(late_lines, board.values()), printed)

for line in late_lines[:20] + ["all go or not go"]:
    found = sorted(person for person, _ in pairs_of([line], board.values()))
    assert run("find", line.split(" ", 1)[1]).split() == found, "the board is wrong"

# Renames are killed beside merges. Each search is left with one id, and hears of nobody again.
log = run("log")
queries = saved_queries()
for attempt, name in enumerate(sorted({line.split()[2] for line in log.splitlines()})[:40]):
    runs = [subprocess.Popen([PROGRAM, "rename", name, "new-" + name]),
            subprocess.Popen([PROGRAM, "merge"])]
    time.sleep(random.uniform(0, 0.001 * attempt))
    for process in runs:
        process.kill()
    codes = [process.wait() for process in runs]
    assert set(codes) <= {0, -9}
    if codes[0] != 0 and saved_queries() == queries:
        run("rename", name, "new-" + name)
    queries["new-" + name] = queries.pop(name)
    assert saved_queries() == queries, "the searches are wrong after a rename"

assert run("catch-up", "--all") + run("record", "again") == "", "a renamed search repeated a pair"
assert run("log") == log, "a rename changed the log"
