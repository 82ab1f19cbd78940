// These tests run the real main on a simulated machine.
import bytes { Bytes }
import file_details
import random
import tasks
import server/scenarios {
  CommandResult, HostProcess, becomes_true, check_all_or_nothing, check_concurrent, main_host,
  move_clock, power_loss, read_file, read_file_bytes, remove_file, run_command, set_disk_fault,
  start_command, write_file,
}
import ./extents
import ./model { Model, SearchId, Step, bystander_id }
import ./samples { Person }
import ./stores
import ./scenes/fixtures {
  AnyCommand, RepeatableCommand, ada, ballast, bob, cy, find_everyone, first_matches, profile,
  record_large_profiles, some_searches, with_busy_store,
}
import ./scenes/saved_stores {
  saved_invisible, saved_renamed, saved_slips, saved_spaces, saved_store, unpack,
}

pub fn with_machine(scene: fn()) { scenarios.run(main, autostart: false, scene) }

pub fn with_store(scene: fn()) {
  with_machine(() => {
    succeed("init")
    scene()
  })
}

pub fn succeed(arguments: Str, input: Str = "") { _ = output(arguments, input) }

// Runs a command that has to succeed, and returns its output.
pub fn output(arguments: Str, input: Str = "") -> Text {
  outcome = run_command(arguments, input: input)
  expect outcome is CommandResult { exit_code: 0, .. }
  outcome.stdout
}

// Starts a `record` whose input stays open, and waits for its answer to the first profile.
pub fn start_open_record(profile_line: Str, answer: Str) -> HostProcess {
  process = start_command("record")
  process.type_text(profile_line)
  expect becomes_true(1s, () => process.stdout() == answer)
  process
}

// The output's second column, which is the query in `list` and the search in `preview`.
pub fn second_column(text: Str) -> List<Text> {
  text.lines().filter_map(line => line.split('\t').get(1)).map(field => "{field}")
}

// Every file in the store's folder.
pub fn store_files() -> Map<Text, List<u8>> {
  var files = Map<Text, List<u8>>()
  main_host().edit_disk(
    disk => for path in disk.files.keys() {
      if path.starts_with("standing-store/") { files[path] = disk.files[path] }
    }
  )

  files
}

// As `cp -a` does, this leaves whatever else is in the other folder.
pub fn copy_store(to: Str, from: Str = "standing-store") {
  main_host().edit_disk(
    disk => for path in disk.files.keys() {
      if path.strip_prefix("{from}/") is some(name) {
        disk.write_file("{to}/{name}", copy disk.files[path])
      }
    }
  )
}

test "only init makes a store, and only in an empty folder" with scenarios {
  with_machine(() => {
    expect run_command("status") == CommandResult {
      exit_code: 3,
      stderr: "standing: there's no store in standing-store (\"standing init\" makes one)\n",
    }

    expect run_command("init") == CommandResult {}
    expect output("status").contains("segments: 0\n")

    write_file("other/matches", "mine")
    expect run_command("--store other init") == CommandResult {
      exit_code: 3,
      stderr: "standing: \"other\" has files in it, and no manifest\n",
    }

    expect read_file("other/matches") == "mine"
  })
}

test "whatever fails, init makes a whole store or none" with scenarios {
  with_machine(() => check_all_or_nothing("init", reads: ["status"]))
}

fn take_step(edit model: Model, step: Step) {
  match step {
    :save(id, wish) => {
      succeed("save {id.name} '{wish.text()}'")
      model.save(id, wish)
    }
    :remove(id) => {
      expected = if model.searches.swap_remove(id) is none { 1 } else { 0 }
      expect run_command("remove {id.name}").exit_code == expected
    }
    :rename(old_id, new_id) => {
      expected = if model.rename(old_id, new_id) { 0 } else { 1 }
      expect run_command("rename {old_id.name} {new_id.name}").exit_code == expected
    }
    :record(people) => {
      before = model.pairs.size
      for (id, person) in people { model.record(id, person) }
      input = people.map(((id, person)) => person.json(id.name)).join("\n")
      expect output("record", input) == model.log(after: before)
    }
    :find(wish) => { expect output("find '{wish.text()}'") == model.find(wish) }
    :catch_up(ids) => {
      before = model.pairs.size
      are_saved = ids.all(id => model.searches.has(id))
      if are_saved {
        model.catch_up(if ids.is_empty() { SearchId.all } else { ids })
      }

      operands = if ids.is_empty() { "--all" } else { ids.map(id => id.name).join(" ") }
      outcome = run_command("catch-up {operands}")
      expect outcome.exit_code == Int(not are_saved) and outcome.stdout == model.log(after: before)
    }
    :withdraw(first, rest) => {
      ids = [first] + rest
      expected = if model.withdraw(ids) { 0 } else { 1 }
      expect run_command("withdraw {ids.map(id => id.name).join(" ")}").exit_code == expected
    }
    :merge => {
      succeed("merge")
      for _, edit search in model.searches { search.segment = none }
    }
    :power_cut => power_loss()
  }
}

fn check_against(edit model: Model, visitor: Person, ballast_count: Int) {
  status = output("status")
  expect status.starts_with(
    "searches: {model.searches.size + ballast_count}\n"
      + "profiles: {model.seen.size + model.bystanders.size}\n"
      + "matches: {model.pairs.size}\nboard: {model.counted().size}\n"
  )

  model.follow(status.words().filter(word => word.starts_with("segment-")).map(word => "{word}"))
  listed = output("list").lines().filter(line => not line.starts_with("ballast-"))
  expect listed == model.list().lines()

  // The number of candidates shows that the lists have what `list` says that they have.
  matches = model.matches(visitor)
  expect run_command("preview", input: visitor.json("v")) == CommandResult {
    stdout: matches.map(id => "v\t{id.name}\n").join(""),
    stderr: "profiles: 1, candidates: {model.candidate_count(visitor)}, matches: {matches.size}\n",
  }
}

// With ballast, the steps leave several segments and ledgers, and merge only the newer ones.
fn run_with_model(steps: [Step], has_ballast: Bool, visitor: Person) {
  with_store(() => {
    var model = Model {}
    if has_ballast {
      succeed("load -", ballast())
      model.bystanders = [Person { skills: [:go, :sql], pay: :on_band }, visitor]
        + List.filled(30, Person { skills: [], pay: none })
      succeed(
        "record",
        List.filled_by(32, i => model.bystanders[i].json(bystander_id(i))).join("\n"),
      )
    }

    for step in steps {
      take_step(edit model, step)
      check_against(edit model, visitor, ballast_count: if has_ballast { 30 } else { 0 })
    }

    expect output("log") == model.log(after: 0)
    check_rows_are_known()
  })
}

test "the store agrees with a plain model" (steps: List<Step>, has_ballast: Bool, visitor: Person)
    with scenarios {
  set_time_limit(120s)
  run_with_model(steps, has_ballast, visitor)
}

// Generated runs are short, and their searches seldom have a close choice of terms.
test "the store agrees with the model over a long run" with scenarios {
  set_time_limit(120s)
  var rng = random.new(each(0..4))
  steps = List.filled_by(40, _ => model.draw_step(edit rng))
  run_with_model(steps, has_ballast: each(false, true), visitor: samples.draw_person(edit rng))
}

// Few of those runs rename a search that has pairs, and then use its id again.
test "the store agrees with the model while a few ids are passed around" with scenarios {
  set_time_limit(120s)
  var rng = random.new(each(0..8))
  steps = List.filled_by(120, _ => model.draw_renaming_step(edit rng))
  run_with_model(steps, has_ballast: each(false, true), visitor: samples.draw_person(edit rng))
}

test "two commands at once act as if one ran after the other" (
  first: AnyCommand,
  second: AnyCommand,
) with scenarios {
  set_time_limit(120s)
  with_store(() => {
    succeed("save no-php 'not php'")
    succeed("record", cy + profile("dee", "go php sql"))
    succeed("load -", some_searches)
    write_file("profiles", ada + bob)
    check_concurrent(first.arguments, second.arguments, reads: [
      "list",
      "log",
      "status",
      find_everyone,
    ])
  })
}

test "a reader finds its files, though a merge is replacing them" with scenarios {
  with_store(() => {
    succeed("load -", some_searches)
    write_file("profiles", ada + bob)
    check_concurrent(each("list", "preview profiles"), "merge", reads: ["list"])
  })
}

test "find sees one board, though a batch and its merge are replacing the ledgers" with scenarios {
  with_store(() => {
    succeed("record", profile("a", "go") + profile("z", "sql"))
    write_file("swapped", profile("a", "sql") + profile("z", "go"))
    check_concurrent("find go", "record swapped", reads: ["find go"])
  })
}

test "a run that's making the store doesn't undo what another has saved in it" with scenarios {
  with_machine(() => {
    _ = simulate(only: [], () => tasks.map_index(3, number => {
      succeed("init")
      succeed("save s{number} go")
    }))

    expect output("list") == "s0\tgo\tskill:go\ns1\tgo\tskill:go\ns2\tgo\tskill:go\n"
  })
}

fn with_slow_store(scene: fn()) {
  with_store(() => {
    succeed("load -", some_searches)
    succeed("record", profile("cy", "php"))
    set_disk_fault(:slow(1s))
    scene()
  })
}

// Starts a run of a dozen batches, which each print one match. A slow store takes seconds for each.
fn start_long_recording(name: Str) -> HostProcess {
  padding = " ".repeat(64 << 10) + "\n"
  input = List.filled_by(12, i => profile("{name}-{i}", "php sql") + padding).join("")
  start_command("record", piped_input: input)
}

test "a removal doesn't wait for the whole of a long recording" with scenarios {
  with_slow_store(() => {
    recording = start_long_recording("p")
    _ = tasks.sleep(2s)
    succeed("remove web")
    expect recording.wait_for_exit(10m) == 0
    expect recording.stdout() == "1\tp-0\tweb\n"
  })
}

test "whenever a command starts, it gets its turn after the batch that's being recorded"
    with scenarios {
  set_time_limit(120s)
  command = each(AnyCommand.all)
  with_slow_store(() => {
    write_file("profiles", ada)
    recording = start_long_recording("p")
    _ = tasks.sleep(each(500ms, 3s, 9s, 14s))
    before = recording.stdout().lines().size
    succeed(command.arguments)

    // Another recording takes two turns, since it first checks that there's a store.
    expect recording.stdout().lines().size - before <= (if command is :record { 2 } else { 1 })
    expect recording.wait_for_exit(10m) == 0
  })
}

test "two long recordings take turns, and let a third command in" with scenarios {
  set_time_limit(120s)
  with_slow_store(() => {
    recordings = ["p", "q"].map(name => start_long_recording(name))
    _ = tasks.sleep(each(500ms, 3s, 9s, 14s))
    succeed(each("status", "remove paid"))
    expect recordings.all(recording => recording.exit_code() is none)
    expect becomes_true(2m, () => recordings.all(recording => recording.stdout() != ""))
    expect recordings.all(recording => recording.exit_code() is none)
    for recording in recordings { expect recording.wait_for_exit(10m) == 0 }
  })
}

// Runs each of these commands over and over, from staggered starts, for as long as `scene` runs.
// Returns how long the slowest run of them took.
fn beside_loops(commands: [Text], scene: concurrent fn()) -> Duration {
  times = tasks.map_index(commands.size + 1, number => {
    var slowest = 0s
    _ = tasks.sleep(37ms * number)
    if number == commands.size {
      scene()
      write_file("done", "")
    }

    // A command that's kept out gets in once these give up.
    for _ in 0..40 {
      if read_file("done") is not none { break }
      slowest = max(slowest, time_of(commands[number]))
    }

    slowest
  })

  times.max() else panic("the scene has one")
}

// Runs a command that has to succeed, and returns how long it took.
fn time_of(arguments: Str) -> Duration {
  started = Clock.monotonic()
  succeed(arguments)
  Clock.monotonic() - started
}

test "previews that keep overlapping don't hold off a withdrawal" with scenarios {
  with_store(() => {
    succeed("save x go")
    write_file("profiles", ada)
    succeed("record profiles")
    set_disk_fault(:slow(100ms))
    _ = beside_loops(List.filled(8, "preview profiles"), () => {
      expect time_of("withdraw ada") < 2s
    })
  })
}

test "beside loops of any short commands, each command waits for a round or two of them at most" (
  first: RepeatableCommand,
  second: RepeatableCommand,
  newcomer: AnyCommand,
) with scenarios {
  set_time_limit(120s)
  with_busy_store(() => {
    set_disk_fault(:slow(100ms))
    loops: List<Text> = List.filled_by(6, i => [first, second][i % 2].arguments)
    copy_store("alone")
    round = (loops + [newcomer.arguments]).sum(command => time_of("--store alone {command}").ms())
    slowest = beside_loops(loops, () => { expect time_of(newcomer.arguments).ms() < 2 * round })
    expect slowest.ms() < 2 * round
  })
}

// Starts these commands during a slow change, and suspends them once they've waited this long.
fn suspend_while_waiting(commands: [Text], waited: Duration) -> List<HostProcess> {
  set_disk_fault(:slow(1s))
  change = start_command("merge")
  _ = tasks.sleep(200ms)
  suspended = commands.map(arguments => start_command(arguments))
  _ = tasks.sleep(waited)
  for process in suspended { process.signal(:stop) }
  expect change.exit_code() is none and change.wait_for_exit(1m) == 0
  set_disk_fault(:slow(5ms))
  suspended
}

fn time_of_long_recording(name: Str) -> Duration {
  started = Clock.monotonic()
  expect start_long_recording(name).wait_for_exit(10m) == 0
  Clock.monotonic() - started
}

test "a status that's suspended while it waits doesn't slow a recording" with scenarios {
  with_store(() => {
    succeed("load -", some_searches)
    set_disk_fault(:slow(5ms))
    usual = time_of_long_recording("p")
    _ = suspend_while_waiting(["status"], waited: 500ms)
    expect time_of_long_recording("q") < usual * 2
  })
}

test "whichever commands are suspended while they wait, the others go on, and they finish later" (
  first: AnyCommand,
  second: RepeatableCommand,
  waited_ms: u8,
) with scenarios {
  set_time_limit(120s)
  with_busy_store(() => {
    set_disk_fault(:slow(5ms))
    usual = time_of_long_recording("p")
    suspended = suspend_while_waiting([first.arguments, second.arguments], 1ms * waited_ms)
    expect time_of("save late zig") < 1s and time_of("status") < 1s
    expect time_of_long_recording("q") < usual * 2

    // A newcomer, and then those that are resumed, get in between the batches of another.
    succeed("save web 'php and sql'")
    set_disk_fault(:slow(100ms))
    recording = start_long_recording("r")
    expect becomes_true(1m, () => recording.stdout() != "")
    succeed("remove late")
    for process in suspended { process.signal(:cont) }
    for process in suspended { expect process.wait_for_exit(1m) == 0 }
    expect recording.exit_code() is none and recording.wait_for_exit(1m) == 0
  })
}

test "a change that's suspended while it waits doesn't slow a catch-up" with scenarios {
  with_store(() => {
    record_large_profiles(["a", "b", "c", "d"])
    succeed("load -", "x go\ny go")
    set_disk_fault(:slow(5ms))
    usual = time_of("catch-up x")
    _ = suspend_while_waiting(["withdraw a"], waited: 500ms)
    expect time_of("catch-up y") < usual * 2
  })
}

fn ticket_count() -> Int {
  store_files().count((path, _) => path.contains("/waiting-room/"))
}

test "commands go in the order that they came, however long they wait and whatever the clock does"
    with scenarios {
  with_store(() => {
    succeed("save x go")
    set_disk_fault(:slow(1s))
    holder = start_command("merge")
    _ = tasks.sleep(200ms)
    holder.signal(:stop)
    move_clock(each(0s, 1h, -1h))
    waiting = ["rename x a", "list", "rename a b", "list", "remove b"].map(arguments => {
      _ = tasks.sleep(10ms)
      start_command(arguments)
    })

    _ = tasks.sleep(11s)
    set_disk_fault(:ok)
    holder.signal(:cont)
    for process in waiting {
      expect process.wait_for_exit(1m) == 0
      expect process.stderr()
        == "waiting for the lock on standing-store/: end the run that has it\n"
    }

    expect waiting.map(process => process.stdout()).join("") == "a\tgo\tskill:go\nb\tgo\tskill:go\n"
    expect ticket_count() == 0
  })
}

test "the ticket of a command that was killed is cleared away, whatever the clock does"
    with scenarios {
  with_store(() => {
    succeed("save x go")
    for process in suspend_while_waiting(["status", "remove x"], waited: 500ms) {
      process.signal(:kill)
    }

    expect ticket_count() == 2
    write_file("standing-store/waiting-room/notes", "mine")
    move_clock(each(0s, 1h, -1h))
    expect time_of("save y go") < 1s and ticket_count() == 1
    expect read_file("standing-store/waiting-room/notes") == "mine"
  })
}

test "a reader that may not write in the waiting room still gets a turn" with scenarios {
  with_store(() => {
    succeed("save x go")
    main_host().run_function(() => file_details.chmod("standing-store/waiting-room", 0o555))
    set_disk_fault(:slow(100ms))
    change = start_command("remove x")
    _ = tasks.sleep(50ms)
    reader = start_command("status")
    _ = tasks.sleep(50ms)
    expect ticket_count() == 0 and reader.wait_for_exit(1m) == 0 and change.wait_for_exit(1m) == 0
    expect reader.stdout().starts_with("searches: 0\n")
  })
}

test "a file that's damaged or missing stops a recording, and nothing is written over"
    with scenarios {
  with_store(() => {
    succeed("load -", some_searches)
    succeed("record", ada + bob)
    path = "standing-store/" + each("manifest", "segment-000001", "ledger-000002", "matches")
    sound = read_file_bytes(path) else panic("the store has this file")
    match each(0..4) {
      0 => remove_file(path)
      1 => write_file(path, [])
      2 => write_file(path, sound[..sound.size - 1])
      else => write_file(path, sound.map(_ => u8(0)))
    }

    damaged = read_file_bytes(path)
    expect run_command("record", input: ada + bob) is CommandResult { exit_code: 3, stdout: "", .. }
    _ = run_command("init")
    expect read_file_bytes(path) == damaged
    write_file(path, sound)
    expect output("record", ada + bob) == "" and output("log") == first_matches
  })
}

// Each of these commands has to read the whole of its file, which is one block in a small store.
table Reading | file: Str        | arguments: Str {
  status      | "manifest"       | "status"
  save        | "manifest"       | "save new go"
  list        | "segment-000001" | "list"
  preview     | "segment-000001" | "preview profiles"
  merge       | "segment-000001" | "merge"
  rename      | "segment-000001" | "rename a c"
  count       | "ledger-000002"  | "save new go"
  recall      | "ledger-000002"  | "record profiles"
  find        | "ledger-000002"  | "find go"
  withdraw    | "ledger-000002"  | "withdraw ada"
  catch_up    | "ledger-000002"  | "catch-up --all"
  log         | "matches"        | "log"
  repeat      | "matches"        | "record profiles"
}

test "a change to any byte of a file, or a cut there, is reported and changes nothing"
    with scenarios {
  set_time_limit(120s)
  reading = each(Reading.all)
  with_store(() => {
    succeed("load -", "a go\nb not php")
    write_file("profiles", ada)
    succeed("record profiles")
    before = output("status") + output("list") + output("log")

    path = "standing-store/{reading.file}"
    sound = read_file_bytes(path) else panic("the store has this file")
    for at in 0..sound.size {
      var changed = copy sound
      changed[at] ^= 1
      for damaged in [changed, sound[..at].list(), List.filled(at, u8(0))] {
        write_file(path, damaged)
        expect run_command(reading.arguments)
          == CommandResult { exit_code: 3, stderr: "standing: \"{path}\" is damaged\n" }
        expect read_file_bytes(path) == damaged
      }
    }

    write_file(path, sound)
    expect output("status") + output("list") + output("log") == before
  })
}

test "a manifest with bytes after its end is damaged" with scenarios {
  with_store(() => {
    sound = read_file_bytes("standing-store/manifest") else panic("a store has a manifest")
    write_file("standing-store/manifest", sound + sound)
    expect run_command(each("status", "init")).exit_code == 3
  })
}

test "a store that an earlier version wrote still matches, counts and remembers" with scenarios {
  with_machine(() => {
    unpack(saved_store)
    expect output("log --after 5") == "6\tcy\tno-php\n7\tdee\tweb\n8\tada\tboth\n"

    everything = `{"id":"ada","skills":["go","sql","php","café crème"],"salary":129999}`
    expect output("record", ada + bob + everything) == "9\tada\tcafé\n10\tada\tweb\n"
    expect output("preview", ada) == "ada\tno-php\nada\tpaid\n"

    expect output("list").starts_with("both\tsql and go\tskill:sql\n")
    succeed("merge")
    expect output("list").starts_with("both\tsql and go\tskill:go\n")
  })
}

test "an old store's board starts empty, and is counted on top of its old counts" with scenarios {
  with_machine(() => {
    unpack(saved_store)
    expect output("status").contains("profiles: 4\nmatches: 8\nboard: 0\n")
    expect output(find_everyone) == "" and run_command("withdraw ada").exit_code == 1

    // Bob and Dee had php. That still counts twice, so it takes three zigs to outnumber it.
    succeed("save x 'zig and php'")
    for (id, rarest) in [("bob", "zig"), ("dee", "zig"), ("cy", "php")] {
      succeed("record", profile(id, "zig"))
      succeed("merge")
      expect output("list").ends_with("x\tzig and php\tskill:{rarest}\n")
    }

    expect output("status").contains("filed by the counts of 7 profiles")
    expect output(find_everyone) == "bob\ncy\ndee\n" and output("status").contains("profiles: 4\n")
  })
}

// The names are all as long, so that two stores' records line up.
type Applicant = ann | ben | eve

fn record_each(store: Str, applicants: [Applicant]) {
  for who in applicants { succeed("--store {store} record", profile(who.name, "zig")) }
}

test "whatever two copies have recorded, one's log is never taken for the other's" (
  is_old_store: Bool,
  ours: (Applicant, List<Applicant>),
  theirs: List<Applicant>,
  has_same_ending: Bool,
) with scenarios {
  set_time_limit(120s)
  with_store(() => {
    if is_old_store { unpack(saved_store) }
    succeed("save zig zig")
    succeed("record", cy)
    copy_store("trial")
    record_each("standing-store", [ours.0] + ours.1)
    record_each("trial", theirs)
    if has_same_ending {
      for store in ["standing-store", "trial"] {
        succeed("--store {store} record", profile("zoe", "zig"))
      }
    }

    copy_store("backup")
    before = output("log")
    status = output("status")
    foreign = read_file_bytes("trial/matches") else panic("it has recorded")
    write_file("standing-store/matches", foreign)
    damaged = CommandResult {
      exit_code: 3,
      stderr: "standing: \"standing-store/matches\" is damaged\n",
    }

    for after in [0, 1, 1000] { expect run_command("log --after {after}") == damaged }
    for input in [profile("new", "zig"), profile("eve", "zig"), cy, ""] {
      expect run_command("record", input: input) == damaged
    }

    expect run_command("catch-up --all") == damaged
    expect read_file_bytes("standing-store/matches") == foreign and output("status") == status
    expect output("--store backup log") == before
    expect output("--store backup record", profile("new", "zig")).ends_with("\tnew\tzig\n")
  })
}

test "a run that stays open notices that its log has been replaced" with scenarios {
  with_store(() => {
    succeed("save zig zig")
    copy_store("trial")
    record_each("trial", [:eve])
    process = start_open_record(profile("ann", "zig"), answer: "1\tann\tzig\n")

    write_file("standing-store/matches", read_file_bytes("trial/matches") else panic("it has one"))
    process.type_text(profile("ben", "zig"))
    expect process.wait_for_exit(1s) == 3 and process.stdout() == "1\tann\tzig\n"
  })
}

test "a skill that an earlier version filed with a no-break space is still found" with scenarios {
  with_machine(() => {
    unpack(saved_spaces)
    expect output("list").contains("ml\t\"machine\u{a0}learning\"\tskill:machine\u{a0}learning\n")

    succeed("remove gone")
    expect output("status").contains("segment-000001")
    if each(false, true) { succeed("merge") }
    input = `{"id":"a","skills":["big\u00a0data","machine learning"]}`
    expect output(each("preview", "record"), input).lines().map(line => line.cut_last('\t').1)
      == ["bare", "ml"]
  })
}

test "a skill that was saved without the quotes that it now needs still works" with scenarios {
  with_machine(() => {
    unpack(saved_slips)
    if each(false, true) { succeed("merge") }
    expect output("list")
      == "comma\trust,go\tskill:rust,go\n"
        + "curly\tnot ‘php’\teveryone\n"
        + "minus\trust and -php\tskill:rust\n"
        + "pay\tsalary>100000 or r&d\tskill:salary>100000, skill:r&d\n"
    expect output("record", profile("a", "rust -php R&D") + profile("b", "rust,go ‘php’"))
      == "1\ta\tcurly\n2\ta\tminus\n3\ta\tpay\n4\tb\tcomma\n"
  })
}

test "a search that was saved with invisible characters ignores them" with scenarios {
  (skill, expected) = each(
    ("php", "php plain"),
    ("ph\u{200e}p", "php plain"),
    ("machine learning", "ml no-php"),
    ("café", "no-php split"),
    ("\u{1fb4}", "greek no-php"),
    ("and", "keyword no-php"),
    ("not", "keyword no-php"),
    ("\u{200b}", "bare blank no-php"),
    ("", "bare blank no-php"),
    ("go", "no-php"),
  )

  with_machine(() => {
    unpack(saved_invisible)
    succeed("remove gone")
    expect output("status").contains("segment-000001")
    if each(false, true) { succeed("merge") }
    expect output("list").contains("php\tP\u{ad}HP\u{200b}\t")

    found = output(each("preview", "record"), "\{\"id\":\"a\",\"skills\":[\"rust\",\"{skill}\"]}")
    expect found.lines().filter_map(line => line.cut_last('\t').1).join(" ") == expected
  })
}

test "an old store's pairs aren't caught up again, and its searches keep their meaning"
    with scenarios {
  with_machine(() => {
    unpack(saved_store)
    succeed("remove paid no-php")
    expect output("record", ada + profile("eve", "go")) == ""
    succeed("load -", "paid go\nno-php not php")
    expect output(each("catch-up --all", "catch-up paid no-php"))
      == "9\teve\tno-php\n10\teve\tpaid\n"

    unpack(saved_slips, folder: "slips")
    expect output("--store slips record", profile("a", "rust,go ‘php’")) == "1\ta\tcomma\n"
    expect run_command("--store slips catch-up comma curly minus").stderr
      == "profiles: 1, candidates: 2, matches: 1, new: 0\n"
  })
}

// The manifest as the last version before `rename` had it, so don't change these. That version
// refuses a store whose manifest it can't decode. Those before it know fewer of the fields.
data OldExtent { at: Size, size: Size, checksum: u32 }
data OldSeal { directory: OldExtent, entry_count: Size }
type OldKind = segment | ledger
data OldTableFile { kind: OldKind, number: Size, seal: OldSeal, profile_count: Size }
data OldMark { at: Size = 0, match_count: Size = 0 }
data OldLog { end: OldMark = OldMark {}, milestones: List<OldMark> = [], stamp: List<u8> = [] }

data OldManifest is Bytes {
  next_number: Size = 1,
  segments: List<OldTableFile> = [],
  search_count: Size = 0,
  ledgers: List<OldTableFile> = [],
  profile_count: Size = 0,
  log: OldLog = OldLog {},
  board_count: Size = 0,
}

fn opens_before_rename() -> Bool {
  frame = read_file_bytes("standing-store/manifest") else panic("a store has a manifest")
  bytes.try_decode<OldManifest>(frame[12..]) is not none
}

test "a version from before rename can't open a store that has had one" with scenarios {
  with_store(() => {
    succeed("save a rust")
    succeed("record", ada)
    succeed("rename a b")
    expect not opens_before_rename()
  })
}

// The prefixes of the keys that the earliest version that can open the store knows. It would pass
// over any others, so a new kind of row needs a new `stores.current_version`.
fn known_rows(version: Size) -> List<Text> {
  first: List<Text> = ["segment s", "segment t", "segment v", "ledger b", "ledger p", "ledger t"]
  match version {
    0 => first
    1 => first + ["segment u"]
    else => panic("list the rows of version {version}")
  }
}

fn check_rows_are_known() {
  expect not opens_before_rename()
  main_host().run_function(() => stores.view("standing-store", store => {
    known = known_rows(store.manifest.version)
    files = store.manifest.segments + store.manifest.ledgers
    var opened = store.open(files)
    for index, edit table in opened {
      for position in 0..table.entry_count {
        expect known.has("{files[index].kind.name} {table.key_at(position).cut(':').0}")
      }
    }
  }))
}

test "any change to a store that had a rename in an earlier version keeps out those before it"
    with scenarios {
  change = each(
    "save c go",
    "load -",
    "remove b",
    "rename b c",
    "record profiles",
    "withdraw ada",
    "merge",
  )

  with_machine(() => {
    unpack(saved_renamed)
    expect output("catch-up --all") == "" and opens_before_rename()

    write_file("profiles", bob)
    succeed(change, "c go")
    expect not opens_before_rename()
    expect output("catch-up --all") == "" and output("log") == "1\tada\ta\n"
  })
}

test "a store that a later version has changed is refused, and left as it is" with scenarios {
  with_store(() => {
    succeed("load -", some_searches)
    write_file("profiles", ada)
    var manifest =
      main_host().run_function(() => stores.view("standing-store", store => store.manifest))
    manifest.version += 1
    var frame = List<u8>()
    extents.append_frame(edit frame, manifest)
    write_file("standing-store/manifest", frame)

    before = store_files()
    for command in AnyCommand.all {
      expect run_command(command.arguments) == CommandResult {
        exit_code: 3,
        stderr: "standing: the store in standing-store needs a later version of standing\n",
      }
    }

    expect store_files() == before
  })
}

test "a named store is filled from files, caught up, merged and previewed" with scenarios {
  with_machine(() => {
    write_file(
      "people.jsonl",
      """
        \{"id": "cy", "skills": ["sql", "php"], "salary": 90000}
        \{"id": "ada", "skills": ["SQL", "go"], "salary": 120000}
        \{"id": "bo", "skills": ["sql"]}
        """
        + "\n",
    )
    write_file(
      "searches.txt",
      "pay sql and salary 90000..120000\nboth go and sql\nno-php not php\n",
    )
    expect output("--store jobs init") == ""
    expect output("-s jobs record people.jsonl") == ""
    expect output("-s jobs load searches.txt") == ""
    expect output("-s jobs catch-up --all")
      == "1\tada\tboth\n2\tada\tno-php\n3\tada\tpay\n4\tbo\tno-php\n5\tcy\tpay\n"

    later = """
      \{"id": "bo", "skills": ["go"]}
      \{"id": "cy", "skills": ["go"], "salary": 90000}
      \{"id": "di", "skills": ["go"], "salary": 100000}
      """
    expect output("-s jobs record", later + "\n") == "6\tcy\tno-php\n7\tdi\tno-php\n"
    expect output("-s jobs merge") == ""
    expect output("-s jobs list").lines() == [
      "both\tgo and sql\tskill:sql",
      "no-php\tnot php\teveryone",
      "pay\tsql and salary 90000..120000\tskill:sql",
    ]

    visitors = """
      \{"id": "eve", "skills": ["php", "sql", "go"], "salary": 120001}
      \{"id": "ada", "skills": ["SQL", "go"], "salary": 120000}
      """
    expect output("-s jobs preview", visitors + "\n")
      == "eve\tboth\nada\tboth\nada\tno-php\nada\tpay\n"
  })
}

test "made-up searches and profiles are valid, repeatable, and sometimes match" with scenarios {
  with_store(() => {
    searches = output("invent searches 100")
    expect searches.lines().size == 100 and searches == output("invent searches 100 --seed 1")
    succeed("load -", searches + output("invent searches 100 --seed 2"))
    expect output("record", output("invent profiles 30")) != ""
    expect output("status").starts_with("searches: 200\nprofiles: 30\n")
  })
}
