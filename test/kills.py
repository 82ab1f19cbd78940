#!/usr/bin/env python3
"""Kills real runs partway through, and compares the log with testing every search in Python."""
import json
import os
import random
import re
import subprocess
import time

PROGRAM = os.environ["PROGRAM"]


def run(*arguments, text=None):
    return subprocess.run([PROGRAM, *arguments], input=text, check=True, text=True,
                          stdout=subprocess.PIPE).stdout


def to_python(token):
    word = token.group()
    if word in ("and", "or", "not"):
        return word
    if word.startswith("salary "):
        low, high = word.split()[1].split("..")
        return f"(salary is not None and {low} <= salary <= {high})"
    return "(%r in skills)" % word.strip('"')


def compile_search(line):
    name, query = line.split(" ", 1)
    source = re.sub(r'salary \d+\.\.\d+|"[^"]*"|[^ ()]+', to_python, query)
    return name, eval("lambda skills, salary: " + source)


search_lines = run("invent", "searches", "3000").splitlines()
profile_text = run("invent", "profiles", "6000")
with open("profiles", "w") as file:
    file.write(profile_text)

searches = [compile_search(line) for line in search_lines]
expected = []
for profile in map(json.loads, profile_text.splitlines()):
    skills, salary = set(profile["skills"]), profile.get("salary")
    expected += [(profile["id"], name) for name, fits in searches if fits(skills, salary)]

run("init")
for part in (search_lines[:2500], search_lines[2500:2950], search_lines[2950:]):
    run("load", "-", text="\n".join(part))

random.seed(1)
printed = []
for attempt in range(20):
    with open("out", "w") as out:
        commands = [["record", "profiles"], ["merge"] if attempt > 5 else ["record", "profiles"]]
        runs = [subprocess.Popen([PROGRAM, *commands[0]], stdout=out),
                subprocess.Popen([PROGRAM, *commands[1]], stdout=subprocess.DEVNULL)]
        for process in runs:
            time.sleep(random.uniform(0, 0.01 * attempt))
            process.kill()
        for process in runs:
            assert process.wait() in (0, -9)
    with open("out") as out:
        printed += [line for line in out if line.endswith("\n")]

printed += run("record", "profiles").splitlines(keepends=True)
log = run("log").splitlines(keepends=True)
rows = [line.split() for line in log]
assert [int(row[0]) for row in rows] == list(range(1, len(rows) + 1)), "the numbers have a gap"
assert sorted((row[1], row[2]) for row in rows) == sorted(expected), "the log is wrong"
assert len(set(printed)) == len(printed), "a match was printed twice"
assert set(printed) <= set(log), "a match was printed and then lost"
assert len(expected) > 10000, "too few matches to show anything"
