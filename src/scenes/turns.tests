// Commands get their turns in order, and no long, repeated or suspended one holds up the others.
import file_details
import tasks
import server/scenarios {
  HostProcess, becomes_true, main_host, move_clock, read_file, set_disk_fault, start_command,
  write_file,
}
import /src/main { copy_store, store_files, succeed, with_store }
import ./fixtures {
  AnyCommand, RepeatableCommand, ada, profile, record_large_profiles, some_searches,
  with_busy_store,
}

fn with_slow_store(scene: fn()) {
  with_store(() => {
    succeed("load -", some_searches)
    succeed("record", profile("cy", "php"))
    set_disk_fault(:slow(1s))
    scene()
  })
}

// Starts a run of a dozen batches, which each print one match. A slow store takes seconds for each.
fn start_long_recording(name: Str) -> HostProcess {
  padding = " ".repeat(64 << 10) + "\n"
  input = List.filled_by(12, i => profile("{name}-{i}", "php sql") + padding).join("")
  start_command("record", piped_input: input)
}

test "a removal doesn't wait for the whole of a long recording" with scenarios {
  with_slow_store(() => {
    recording = start_long_recording("p")
    _ = tasks.sleep(2s)
    succeed("remove web")
    expect recording.wait_for_exit(10m) == 0
    expect recording.stdout() == "1\tp-0\tweb\n"
  })
}

test "whenever a command starts, it gets its turn after the batch that's being recorded"
    with scenarios {
  set_time_limit(120s)
  command = each(AnyCommand.all)
  with_slow_store(() => {
    write_file("profiles", ada)
    recording = start_long_recording("p")
    _ = tasks.sleep(each(500ms, 3s, 9s, 14s))
    before = recording.stdout().lines().size
    succeed(command.arguments)

    // Another recording takes two turns, since it first checks that there's a store.
    expect recording.stdout().lines().size - before <= (if command is :record { 2 } else { 1 })
    expect recording.wait_for_exit(10m) == 0
  })
}

test "two long recordings take turns, and let a third command in" with scenarios {
  set_time_limit(120s)
  with_slow_store(() => {
    recordings = ["p", "q"].map(name => start_long_recording(name))
    _ = tasks.sleep(each(500ms, 3s, 9s, 14s))
    succeed(each("status", "remove paid"))
    expect recordings.all(recording => recording.exit_code() is none)
    expect becomes_true(2m, () => recordings.all(recording => recording.stdout() != ""))
    expect recordings.all(recording => recording.exit_code() is none)
    for recording in recordings { expect recording.wait_for_exit(10m) == 0 }
  })
}

// Runs a command that has to succeed, and returns how long it took.
fn time_of(arguments: Str) -> Duration {
  started = Clock.monotonic()
  succeed(arguments)
  Clock.monotonic() - started
}

// Runs each of these commands over and over, from staggered starts, for as long as `scene` runs.
// Returns how long the slowest run of them took.
fn beside_loops(commands: [Text], scene: concurrent fn()) -> Duration {
  times = tasks.map_index(commands.size + 1, number => {
    var slowest = 0s
    _ = tasks.sleep(37ms * number)
    if number == commands.size {
      scene()
      write_file("done", "")
    }

    // A command that's kept out gets in once these give up.
    for _ in 0..40 {
      if read_file("done") is not none { break }
      slowest = max(slowest, time_of(commands[number]))
    }

    slowest
  })

  times.max() else panic("the scene has one")
}

test "previews that keep overlapping don't hold off a withdrawal" with scenarios {
  with_store(() => {
    succeed("save x go")
    write_file("profiles", ada)
    succeed("record profiles")
    set_disk_fault(:slow(100ms))
    _ = beside_loops(List.filled(8, "preview profiles"), () => {
      expect time_of("withdraw ada") < 2s
    })
  })
}

test "beside loops of any short commands, each command waits for a round or two of them at most" (
  first: RepeatableCommand,
  second: RepeatableCommand,
  newcomer: AnyCommand,
) with scenarios {
  set_time_limit(120s)
  with_busy_store(() => {
    set_disk_fault(:slow(100ms))
    loops: List<Text> = List.filled_by(6, i => [first, second][i % 2].arguments)
    copy_store("alone")
    round = (loops + [newcomer.arguments]).sum(command => time_of("--store alone {command}").ms())
    slowest = beside_loops(loops, () => { expect time_of(newcomer.arguments).ms() < 2 * round })
    expect slowest.ms() < 2 * round
  })
}

// Starts these commands during a slow change, and suspends them once they've waited this long.
fn suspend_while_waiting(commands: [Text], waited: Duration) -> List<HostProcess> {
  set_disk_fault(:slow(1s))
  change = start_command("merge")
  _ = tasks.sleep(200ms)
  suspended = commands.map(arguments => start_command(arguments))
  _ = tasks.sleep(waited)
  for process in suspended { process.signal(:stop) }
  expect change.exit_code() is none and change.wait_for_exit(1m) == 0
  set_disk_fault(:slow(5ms))
  suspended
}

fn time_of_long_recording(name: Str) -> Duration {
  started = Clock.monotonic()
  expect start_long_recording(name).wait_for_exit(10m) == 0
  Clock.monotonic() - started
}

test "a status that's suspended while it waits doesn't slow a recording" with scenarios {
  with_store(() => {
    succeed("load -", some_searches)
    set_disk_fault(:slow(5ms))
    usual = time_of_long_recording("p")
    _ = suspend_while_waiting(["status"], waited: 500ms)
    expect time_of_long_recording("q") < usual * 2
  })
}

test "whichever commands are suspended while they wait, the others go on, and they finish later" (
  first: AnyCommand,
  second: RepeatableCommand,
  waited_ms: u8,
) with scenarios {
  set_time_limit(120s)
  with_busy_store(() => {
    set_disk_fault(:slow(5ms))
    usual = time_of_long_recording("p")
    suspended = suspend_while_waiting([first.arguments, second.arguments], 1ms * waited_ms)
    expect time_of("save late zig") < 1s and time_of("status") < 1s
    expect time_of_long_recording("q") < usual * 2

    // A newcomer, and then those that are resumed, get in between the batches of another.
    succeed("save web 'php and sql'")
    set_disk_fault(:slow(100ms))
    recording = start_long_recording("r")
    expect becomes_true(1m, () => recording.stdout() != "")
    succeed("remove late")
    for process in suspended { process.signal(:cont) }
    for process in suspended { expect process.wait_for_exit(1m) == 0 }
    expect recording.exit_code() is none and recording.wait_for_exit(1m) == 0
  })
}

test "a change that's suspended while it waits doesn't slow a catch-up" with scenarios {
  with_store(() => {
    record_large_profiles(["a", "b", "c", "d"])
    succeed("load -", "x go\ny go")
    set_disk_fault(:slow(5ms))
    usual = time_of("catch-up x")
    _ = suspend_while_waiting(["withdraw a"], waited: 500ms)
    expect time_of("catch-up y") < usual * 2
  })
}

fn ticket_count() -> Int {
  store_files().count((path, _) => path.contains("/waiting-room/"))
}

test "commands go in the order that they came, however long they wait and whatever the clock does"
    with scenarios {
  with_store(() => {
    succeed("save x go")
    set_disk_fault(:slow(1s))
    holder = start_command("merge")
    _ = tasks.sleep(200ms)
    holder.signal(:stop)
    move_clock(each(0s, 1h, -1h))
    waiting = ["rename x a", "list", "rename a b", "list", "remove b"].map(arguments => {
      _ = tasks.sleep(10ms)
      start_command(arguments)
    })

    _ = tasks.sleep(11s)
    set_disk_fault(:ok)
    holder.signal(:cont)
    for process in waiting {
      expect process.wait_for_exit(1m) == 0
      expect process.stderr()
        == "waiting for the lock on standing-store/: end the run that has it\n"
    }

    expect waiting.map(process => process.stdout()).join("") == "a\tgo\tskill:go\nb\tgo\tskill:go\n"
    expect ticket_count() == 0
  })
}

test "the ticket of a command that was killed is cleared away, whatever the clock does"
    with scenarios {
  with_store(() => {
    succeed("save x go")
    for process in suspend_while_waiting(["status", "remove x"], waited: 500ms) {
      process.signal(:kill)
    }

    expect ticket_count() == 2
    write_file("standing-store/waiting-room/notes", "mine")
    move_clock(each(0s, 1h, -1h))
    expect time_of("save y go") < 1s and ticket_count() == 1
    expect read_file("standing-store/waiting-room/notes") == "mine"
  })
}

test "a reader that may not write in the waiting room still gets a turn" with scenarios {
  with_store(() => {
    succeed("save x go")
    main_host().run_function(() => file_details.chmod("standing-store/waiting-room", 0o555))
    set_disk_fault(:slow(100ms))
    change = start_command("remove x")
    _ = tasks.sleep(50ms)
    reader = start_command("status")
    _ = tasks.sleep(50ms)
    expect ticket_count() == 0 and reader.wait_for_exit(1m) == 0 and change.wait_for_exit(1m) == 0
    expect reader.stdout().starts_with("searches: 0\n")
  })
}
