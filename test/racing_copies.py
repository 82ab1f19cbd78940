#!/usr/bin/env python3
"""Records at the same time in two copies that share a log. Neither may show the other's matches."""
import os
import subprocess

PROGRAM = os.environ["PROGRAM"]


def start(store, *arguments):
    return subprocess.Popen([PROGRAM, "--store", store, *arguments], text=True,
                            stdout=subprocess.PIPE, stderr=subprocess.PIPE)


def succeed(store, *arguments):
    assert start(store, *arguments).wait() == 0


def shown_by(process, own):
    """Returns the matches that it printed, or none if it reported damage."""
    out, err = process.communicate()
    assert process.returncode == 0 or (process.returncode == 3 and "damaged" in err), err
    assert set(out.splitlines()) <= set(own), "another copy's match was shown"
    return out.splitlines() if process.returncode == 0 else None


# Each file is one batch, and the two copies' log entries are the same size.
logs = {}
for name, count in (("ada", 1), ("bob", 100), ("eve", 100)):
    with open(name, "w") as file:
        file.writelines(f'{{"id":"{name}{i}","skills":[]}}\n' for i in range(count))
    logs[name] = ["1\tada0\tj"] + [f"{i + 2}\t{name}{i}\tj" for i in range(count)]

for attempt in range(100):
    stores = {"bob": f"live-{attempt}", "eve": f"trial-{attempt}"}
    succeed(stores["bob"], "init")
    succeed(stores["bob"], "save", "j", "not php")
    succeed(stores["bob"], "record", "ada")
    subprocess.run(["cp", "-al", *stores.values()], check=True)

    runs = {name: start(store, "record", name) for name, store in stores.items()}
    for name, run in runs.items():
        shown_by(run, logs[name])

    # The one that wrote last has its whole log, and the other reports damage.
    shown = {name: shown_by(start(store, "log"), logs[name]) for name, store in stores.items()}
    assert shown in ({"bob": logs["bob"], "eve": None}, {"bob": None, "eve": logs["eve"]})
