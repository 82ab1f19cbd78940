// These tests run the real main on a simulated machine.
import bytes { Bytes }
import random
import server/scenarios {
  CommandResult, HostProcess, becomes_true, check_all_or_nothing, main_host, power_loss, read_file,
  read_file_bytes, run_command, start_command, write_file,
}
import ./extents
import ./model { Model, SearchId, Step, bystander_id }
import ./samples { Person }
import ./stores
import ./scenes/fixtures { AnyCommand, ada, ballast, bob, find_everyone, profile, some_searches }
import ./scenes/saved_stores {
  saved_invisible, saved_renamed, saved_slips, saved_spaces, saved_store, unpack,
}

pub fn with_machine(scene: fn()) { scenarios.run(main, autostart: false, scene) }

pub fn with_store(scene: fn()) {
  with_machine(() => {
    succeed("init")
    scene()
  })
}

pub fn succeed(arguments: Str, input: Str = "") { _ = output(arguments, input) }

// Runs a command that has to succeed, and returns its output.
pub fn output(arguments: Str, input: Str = "") -> Text {
  outcome = run_command(arguments, input: input)
  expect outcome is CommandResult { exit_code: 0, .. }
  outcome.stdout
}

// Starts a `record` whose input stays open, and waits for its answer to the first profile.
pub fn start_open_record(profile_line: Str, answer: Str) -> HostProcess {
  process = start_command("record")
  process.type_text(profile_line)
  expect becomes_true(1s, () => process.stdout() == answer)
  process
}

// The output's second column, which is the query in `list` and the search in `preview`.
pub fn second_column(text: Str) -> List<Text> {
  text.lines().filter_map(line => line.split('\t').get(1)).map(field => "{field}")
}

// Every file in the store's folder.
pub fn store_files() -> Map<Text, List<u8>> {
  var files = Map<Text, List<u8>>()
  main_host().edit_disk(
    disk => for path in disk.files.keys() {
      if path.starts_with("standing-store/") { files[path] = disk.files[path] }
    }
  )

  files
}

// As `cp -a` does, this leaves whatever else is in the other folder.
pub fn copy_store(to: Str, from: Str = "standing-store") {
  main_host().edit_disk(
    disk => for path in disk.files.keys() {
      if path.strip_prefix("{from}/") is some(name) {
        disk.write_file("{to}/{name}", copy disk.files[path])
      }
    }
  )
}

test "only init makes a store, and only in an empty folder" with scenarios {
  with_machine(() => {
    expect run_command("status") == CommandResult {
      exit_code: 3,
      stderr: "standing: there's no store in standing-store (\"standing init\" makes one)\n",
    }

    expect run_command("init") == CommandResult {}
    expect output("status").contains("segments: 0\n")

    write_file("other/matches", "mine")
    expect run_command("--store other init") == CommandResult {
      exit_code: 3,
      stderr: "standing: \"other\" has files in it, and no manifest\n",
    }

    expect read_file("other/matches") == "mine"
  })
}

test "whatever fails, init makes a whole store or none" with scenarios {
  with_machine(() => check_all_or_nothing("init", reads: ["status"]))
}

fn take_step(edit model: Model, step: Step) {
  match step {
    :save(id, wish) => {
      succeed("save {id.name} '{wish.text()}'")
      model.save(id, wish)
    }
    :remove(id) => {
      expected = if model.searches.swap_remove(id) is none { 1 } else { 0 }
      expect run_command("remove {id.name}").exit_code == expected
    }
    :rename(old_id, new_id) => {
      expected = if model.rename(old_id, new_id) { 0 } else { 1 }
      expect run_command("rename {old_id.name} {new_id.name}").exit_code == expected
    }
    :record(people) => {
      before = model.pairs.size
      for (id, person) in people { model.record(id, person) }
      input = people.map(((id, person)) => person.json(id.name)).join("\n")
      expect output("record", input) == model.log(after: before)
    }
    :find(wish) => { expect output("find '{wish.text()}'") == model.find(wish) }
    :catch_up(ids) => {
      before = model.pairs.size
      are_saved = ids.all(id => model.searches.has(id))
      if are_saved {
        model.catch_up(if ids.is_empty() { SearchId.all } else { ids })
      }

      operands = if ids.is_empty() { "--all" } else { ids.map(id => id.name).join(" ") }
      outcome = run_command("catch-up {operands}")
      expect outcome.exit_code == Int(not are_saved) and outcome.stdout == model.log(after: before)
    }
    :withdraw(first, rest) => {
      ids = [first] + rest
      expected = if model.withdraw(ids) { 0 } else { 1 }
      expect run_command("withdraw {ids.map(id => id.name).join(" ")}").exit_code == expected
    }
    :merge => {
      succeed("merge")
      for _, edit search in model.searches { search.segment = none }
    }
    :power_cut => power_loss()
  }
}

fn check_against(edit model: Model, visitor: Person, ballast_count: Int) {
  status = output("status")
  expect status.starts_with(
    "searches: {model.searches.size + ballast_count}\n"
      + "profiles: {model.seen.size + model.bystanders.size}\n"
      + "matches: {model.pairs.size}\nboard: {model.counted().size}\n"
  )

  model.follow(status.words().filter(word => word.starts_with("segment-")).map(word => "{word}"))
  listed = output("list").lines().filter(line => not line.starts_with("ballast-"))
  expect listed == model.list().lines()

  // The number of candidates shows that the lists have what `list` says that they have.
  matches = model.matches(visitor)
  expect run_command("preview", input: visitor.json("v")) == CommandResult {
    stdout: matches.map(id => "v\t{id.name}\n").join(""),
    stderr: "profiles: 1, candidates: {model.candidate_count(visitor)}, matches: {matches.size}\n",
  }
}

// With ballast, the steps leave several segments and ledgers, and merge only the newer ones.
fn run_with_model(steps: [Step], has_ballast: Bool, visitor: Person) {
  with_store(() => {
    var model = Model {}
    if has_ballast {
      succeed("load -", ballast())
      model.bystanders = [Person { skills: [:go, :sql], pay: :on_band }, visitor]
        + List.filled(30, Person { skills: [], pay: none })
      succeed(
        "record",
        List.filled_by(32, i => model.bystanders[i].json(bystander_id(i))).join("\n"),
      )
    }

    for step in steps {
      take_step(edit model, step)
      check_against(edit model, visitor, ballast_count: if has_ballast { 30 } else { 0 })
    }

    expect output("log") == model.log(after: 0)
    check_rows_are_known()
  })
}

test "the store agrees with a plain model" (steps: List<Step>, has_ballast: Bool, visitor: Person)
    with scenarios {
  set_time_limit(120s)
  run_with_model(steps, has_ballast, visitor)
}

// Generated runs are short, and their searches seldom have a close choice of terms.
test "the store agrees with the model over a long run" with scenarios {
  set_time_limit(120s)
  var rng = random.new(each(0..4))
  steps = List.filled_by(40, _ => model.draw_step(edit rng))
  run_with_model(steps, has_ballast: each(false, true), visitor: samples.draw_person(edit rng))
}

// Few of those runs rename a search that has pairs, and then use its id again.
test "the store agrees with the model while a few ids are passed around" with scenarios {
  set_time_limit(120s)
  var rng = random.new(each(0..8))
  steps = List.filled_by(120, _ => model.draw_renaming_step(edit rng))
  run_with_model(steps, has_ballast: each(false, true), visitor: samples.draw_person(edit rng))
}

test "a store that an earlier version wrote still matches, counts and remembers" with scenarios {
  with_machine(() => {
    unpack(saved_store)
    expect output("log --after 5") == "6\tcy\tno-php\n7\tdee\tweb\n8\tada\tboth\n"

    everything = `{"id":"ada","skills":["go","sql","php","café crème"],"salary":129999}`
    expect output("record", ada + bob + everything) == "9\tada\tcafé\n10\tada\tweb\n"
    expect output("preview", ada) == "ada\tno-php\nada\tpaid\n"

    expect output("list").starts_with("both\tsql and go\tskill:sql\n")
    succeed("merge")
    expect output("list").starts_with("both\tsql and go\tskill:go\n")
  })
}

test "an old store's board starts empty, and is counted on top of its old counts" with scenarios {
  with_machine(() => {
    unpack(saved_store)
    expect output("status").contains("profiles: 4\nmatches: 8\nboard: 0\n")
    expect output(find_everyone) == "" and run_command("withdraw ada").exit_code == 1

    // Bob and Dee had php. That still counts twice, so it takes three zigs to outnumber it.
    succeed("save x 'zig and php'")
    for (id, rarest) in [("bob", "zig"), ("dee", "zig"), ("cy", "php")] {
      succeed("record", profile(id, "zig"))
      succeed("merge")
      expect output("list").ends_with("x\tzig and php\tskill:{rarest}\n")
    }

    expect output("status").contains("filed by the counts of 7 profiles")
    expect output(find_everyone) == "bob\ncy\ndee\n" and output("status").contains("profiles: 4\n")
  })
}

test "a skill that an earlier version filed with a no-break space is still found" with scenarios {
  with_machine(() => {
    unpack(saved_spaces)
    expect output("list").contains("ml\t\"machine\u{a0}learning\"\tskill:machine\u{a0}learning\n")

    succeed("remove gone")
    expect output("status").contains("segment-000001")
    if each(false, true) { succeed("merge") }
    input = `{"id":"a","skills":["big\u00a0data","machine learning"]}`
    expect output(each("preview", "record"), input).lines().map(line => line.cut_last('\t').1)
      == ["bare", "ml"]
  })
}

test "a skill that was saved without the quotes that it now needs still works" with scenarios {
  with_machine(() => {
    unpack(saved_slips)
    if each(false, true) { succeed("merge") }
    expect output("list")
      == "comma\trust,go\tskill:rust,go\n"
        + "curly\tnot ‘php’\teveryone\n"
        + "minus\trust and -php\tskill:rust\n"
        + "pay\tsalary>100000 or r&d\tskill:salary>100000, skill:r&d\n"
    expect output("record", profile("a", "rust -php R&D") + profile("b", "rust,go ‘php’"))
      == "1\ta\tcurly\n2\ta\tminus\n3\ta\tpay\n4\tb\tcomma\n"
  })
}

test "a search that was saved with invisible characters ignores them" with scenarios {
  (skill, expected) = each(
    ("php", "php plain"),
    ("ph\u{200e}p", "php plain"),
    ("machine learning", "ml no-php"),
    ("café", "no-php split"),
    ("\u{1fb4}", "greek no-php"),
    ("and", "keyword no-php"),
    ("not", "keyword no-php"),
    ("\u{200b}", "bare blank no-php"),
    ("", "bare blank no-php"),
    ("go", "no-php"),
  )

  with_machine(() => {
    unpack(saved_invisible)
    succeed("remove gone")
    expect output("status").contains("segment-000001")
    if each(false, true) { succeed("merge") }
    expect output("list").contains("php\tP\u{ad}HP\u{200b}\t")

    found = output(each("preview", "record"), "\{\"id\":\"a\",\"skills\":[\"rust\",\"{skill}\"]}")
    expect found.lines().filter_map(line => line.cut_last('\t').1).join(" ") == expected
  })
}

test "an old store's pairs aren't caught up again, and its searches keep their meaning"
    with scenarios {
  with_machine(() => {
    unpack(saved_store)
    succeed("remove paid no-php")
    expect output("record", ada + profile("eve", "go")) == ""
    succeed("load -", "paid go\nno-php not php")
    expect output(each("catch-up --all", "catch-up paid no-php"))
      == "9\teve\tno-php\n10\teve\tpaid\n"

    unpack(saved_slips, folder: "slips")
    expect output("--store slips record", profile("a", "rust,go ‘php’")) == "1\ta\tcomma\n"
    expect run_command("--store slips catch-up comma curly minus").stderr
      == "profiles: 1, candidates: 2, matches: 1, new: 0\n"
  })
}

// The manifest as the last version before `rename` had it, so don't change these. That version
// refuses a store whose manifest it can't decode. Those before it know fewer of the fields.
data OldExtent { at: Size, size: Size, checksum: u32 }
data OldSeal { directory: OldExtent, entry_count: Size }
type OldKind = segment | ledger
data OldTableFile { kind: OldKind, number: Size, seal: OldSeal, profile_count: Size }
data OldMark { at: Size = 0, match_count: Size = 0 }
data OldLog { end: OldMark = OldMark {}, milestones: List<OldMark> = [], stamp: List<u8> = [] }

data OldManifest is Bytes {
  next_number: Size = 1,
  segments: List<OldTableFile> = [],
  search_count: Size = 0,
  ledgers: List<OldTableFile> = [],
  profile_count: Size = 0,
  log: OldLog = OldLog {},
  board_count: Size = 0,
}

fn opens_before_rename() -> Bool {
  frame = read_file_bytes("standing-store/manifest") else panic("a store has a manifest")
  bytes.try_decode<OldManifest>(frame[12..]) is not none
}

test "a version from before rename can't open a store that has had one" with scenarios {
  with_store(() => {
    succeed("save a rust")
    succeed("record", ada)
    succeed("rename a b")
    expect not opens_before_rename()
  })
}

// The prefixes of the keys that the earliest version that can open the store knows. It would pass
// over any others, so a new kind of row needs a new `stores.current_version`.
fn known_rows(version: Size) -> List<Text> {
  first: List<Text> = ["segment s", "segment t", "segment v", "ledger b", "ledger p", "ledger t"]
  match version {
    0 => first
    1 => first + ["segment u"]
    else => panic("list the rows of version {version}")
  }
}

fn check_rows_are_known() {
  expect not opens_before_rename()
  main_host().run_function(() => stores.view("standing-store", store => {
    known = known_rows(store.manifest.version)
    files = store.manifest.segments + store.manifest.ledgers
    var opened = store.open(files)
    for index, edit table in opened {
      for position in 0..table.entry_count {
        expect known.has("{files[index].kind.name} {table.key_at(position).cut(':').0}")
      }
    }
  }))
}

test "any change to a store that had a rename in an earlier version keeps out those before it"
    with scenarios {
  change = each(
    "save c go",
    "load -",
    "remove b",
    "rename b c",
    "record profiles",
    "withdraw ada",
    "merge",
  )

  with_machine(() => {
    unpack(saved_renamed)
    expect output("catch-up --all") == "" and opens_before_rename()

    write_file("profiles", bob)
    succeed(change, "c go")
    expect not opens_before_rename()
    expect output("catch-up --all") == "" and output("log") == "1\tada\ta\n"
  })
}

test "a store that a later version has changed is refused, and left as it is" with scenarios {
  with_store(() => {
    succeed("load -", some_searches)
    write_file("profiles", ada)
    var manifest =
      main_host().run_function(() => stores.view("standing-store", store => store.manifest))
    manifest.version += 1
    var frame = List<u8>()
    extents.append_frame(edit frame, manifest)
    write_file("standing-store/manifest", frame)

    before = store_files()
    for command in AnyCommand.all {
      expect run_command(command.arguments) == CommandResult {
        exit_code: 3,
        stderr: "standing: the store in standing-store needs a later version of standing\n",
      }
    }

    expect store_files() == before
  })
}

test "a named store is filled from files, caught up, merged and previewed" with scenarios {
  with_machine(() => {
    write_file(
      "people.jsonl",
      """
        \{"id": "cy", "skills": ["sql", "php"], "salary": 90000}
        \{"id": "ada", "skills": ["SQL", "go"], "salary": 120000}
        \{"id": "bo", "skills": ["sql"]}
        """
        + "\n",
    )
    write_file(
      "searches.txt",
      "pay sql and salary 90000..120000\nboth go and sql\nno-php not php\n",
    )
    expect output("--store jobs init") == ""
    expect output("-s jobs record people.jsonl") == ""
    expect output("-s jobs load searches.txt") == ""
    expect output("-s jobs catch-up --all")
      == "1\tada\tboth\n2\tada\tno-php\n3\tada\tpay\n4\tbo\tno-php\n5\tcy\tpay\n"

    later = """
      \{"id": "bo", "skills": ["go"]}
      \{"id": "cy", "skills": ["go"], "salary": 90000}
      \{"id": "di", "skills": ["go"], "salary": 100000}
      """
    expect output("-s jobs record", later + "\n") == "6\tcy\tno-php\n7\tdi\tno-php\n"
    expect output("-s jobs merge") == ""
    expect output("-s jobs list").lines() == [
      "both\tgo and sql\tskill:sql",
      "no-php\tnot php\teveryone",
      "pay\tsql and salary 90000..120000\tskill:sql",
    ]

    visitors = """
      \{"id": "eve", "skills": ["php", "sql", "go"], "salary": 120001}
      \{"id": "ada", "skills": ["SQL", "go"], "salary": 120000}
      """
    expect output("-s jobs preview", visitors + "\n")
      == "eve\tboth\nada\tboth\nada\tno-php\nada\tpay\n"
  })
}

test "made-up searches and profiles are valid, repeatable, and sometimes match" with scenarios {
  with_store(() => {
    searches = output("invent searches 100")
    expect searches.lines().size == 100 and searches == output("invent searches 100 --seed 1")
    succeed("load -", searches + output("invent searches 100 --seed 2"))
    expect output("record", output("invent profiles 30")) != ""
    expect output("status").starts_with("searches: 200\nprofiles: 30\n")
  })
}
