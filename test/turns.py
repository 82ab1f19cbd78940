#!/usr/bin/env python3
"""Times real commands beside loops of previews, and beside commands that are suspended."""
import fcntl
import os
import signal
import subprocess
import threading
import time

PROGRAM = os.environ["PROGRAM"]


def run(*arguments, text=None):
    return subprocess.run([PROGRAM, *arguments], input=text, check=True, text=True, timeout=100,
                          capture_output=True).stdout


def time_of(*arguments):
    started = time.monotonic()
    run(*arguments)
    return time.monotonic() - started


def suspend_while_waiting(store, commands):
    folder = os.open(store, os.O_RDONLY)
    fcntl.flock(folder, fcntl.LOCK_EX)
    waiting = [subprocess.Popen([PROGRAM, "--store", store, *command], stdout=subprocess.DEVNULL)
               for command in commands]
    time.sleep(1)
    for process in waiting:
        process.send_signal(signal.SIGSTOP)
        os.waitpid(process.pid, os.WUNTRACED)
    os.close(folder)
    return waiting


def check_previews():
    run("init")
    run("load", "-", text="".join(f"s{n} skill-{n}\n" for n in range(1, 1000001)))
    with open("ada", "w") as file:
        file.write('{"id":"ada","skills":["skill-7"]}\n')
    run("record", "ada")

    deadline, done, counts = time.monotonic() + 30, threading.Event(), [0] * 16

    def preview(number):
        while not done.is_set() and time.monotonic() < deadline:
            assert run("preview", "ada") == "ada\ts7\n"
            counts[number] += 1

    loops = [threading.Thread(target=preview, args=(number,)) for number in range(16)]
    for loop in loops:
        loop.start()
    try:
        time.sleep(1)
        before = list(counts)
        for number in range(5):
            for change in (["withdraw", "ada"], ["record", "ada"], ["save", f"x{number}", "go"]):
                took = time_of(*change)
                assert took < 2, f"{change[0]} took {took:.1f} s beside the previews"
        assert all(now > then for now, then in zip(counts, before)), "a preview got no turn"
    finally:
        done.set()
        for loop in loops:
            loop.join()


def check_suspended():
    searches = run("invent", "searches", "100")
    with open("profiles", "w") as file:
        file.write(run("invent", "profiles", "100000"))
    for store in ("usual", "held"):
        run("--store", store, "init")
        run("--store", store, "load", "-", text=searches)

    suspended = suspend_while_waiting("held", [["status"], ["save", "late", "cobol"]])
    try:
        assert time_of("--store", "held", "list") < 1

        # The two run together, so that whatever else the machine is doing slows both.
        usual = []
        other = threading.Thread(
            target=lambda: usual.append(time_of("--store", "usual", "record", "profiles")))
        other.start()
        took = time_of("--store", "held", "record", "profiles")
        other.join()
        assert took < 2 * usual[0], f"the recording took {took:.1f} s, and not {usual[0]:.1f} s"
    finally:
        for process in suspended:
            process.send_signal(signal.SIGCONT)
    assert [process.wait() for process in suspended] == [0, 0]
    assert "late\tcobol" in run("--store", "held", "list")


check_previews()
check_suspended()
