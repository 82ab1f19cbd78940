// An earlier version's store still works, and no version opens a store that it would misread.
import bytes { Bytes }
import server/scenarios { CommandResult, main_host, read_file_bytes, run_command, write_file }
import /src/extents
import /src/main { output, store_files, succeed, with_machine, with_store }
import /src/stores
import ./fixtures { AnyCommand, ada, bob, find_everyone, profile, some_searches }
import ./saved_stores {
  saved_invisible, saved_renamed, saved_slips, saved_spaces, saved_store, unpack,
}

test "a store that an earlier version wrote still matches, counts and remembers" with scenarios {
  with_machine(() => {
    unpack(saved_store)
    expect output("log --after 5") == "6\tcy\tno-php\n7\tdee\tweb\n8\tada\tboth\n"

    everything = `{"id":"ada","skills":["go","sql","php","café crème"],"salary":129999}`
    expect output("record", ada + bob + everything) == "9\tada\tcafé\n10\tada\tweb\n"
    expect output("preview", ada) == "ada\tno-php\nada\tpaid\n"

    expect output("list").starts_with("both\tsql and go\tskill:sql\n")
    succeed("merge")
    expect output("list").starts_with("both\tsql and go\tskill:go\n")
  })
}

test "an old store's board starts empty, and is counted on top of its old counts" with scenarios {
  with_machine(() => {
    unpack(saved_store)
    expect output("status").contains("profiles: 4\nmatches: 8\nboard: 0\n")
    expect output(find_everyone) == "" and run_command("withdraw ada").exit_code == 1

    // Bob and Dee had php. That still counts twice, so it takes three zigs to outnumber it.
    succeed("save x 'zig and php'")
    for (id, rarest) in [("bob", "zig"), ("dee", "zig"), ("cy", "php")] {
      succeed("record", profile(id, "zig"))
      succeed("merge")
      expect output("list").ends_with("x\tzig and php\tskill:{rarest}\n")
    }

    expect output("status").contains("filed by the counts of 7 profiles")
    expect output(find_everyone) == "bob\ncy\ndee\n" and output("status").contains("profiles: 4\n")
  })
}

test "an old store's pairs aren't caught up again, and its searches keep their meaning"
    with scenarios {
  with_machine(() => {
    unpack(saved_store)
    succeed("remove paid no-php")
    expect output("record", ada + profile("eve", "go")) == ""
    succeed("load -", "paid go\nno-php not php")
    expect output(each("catch-up --all", "catch-up paid no-php"))
      == "9\teve\tno-php\n10\teve\tpaid\n"

    unpack(saved_slips, folder: "slips")
    expect output("--store slips record", profile("a", "rust,go ‘php’")) == "1\ta\tcomma\n"
    expect run_command("--store slips catch-up comma curly minus").stderr
      == "profiles: 1, candidates: 2, matches: 1, new: 0\n"
  })
}

test "a skill that an earlier version filed with a no-break space is still found" with scenarios {
  with_machine(() => {
    unpack(saved_spaces)
    expect output("list").contains("ml\t\"machine\u{a0}learning\"\tskill:machine\u{a0}learning\n")

    succeed("remove gone")
    expect output("status").contains("segment-000001")
    if each(false, true) { succeed("merge") }
    input = `{"id":"a","skills":["big\u00a0data","machine learning"]}`
    expect output(each("preview", "record"), input).lines().map(line => line.cut_last('\t').1)
      == ["bare", "ml"]
  })
}

test "a skill that was saved without the quotes that it now needs still works" with scenarios {
  with_machine(() => {
    unpack(saved_slips)
    if each(false, true) { succeed("merge") }
    expect output("list")
      == "comma\trust,go\tskill:rust,go\n"
        + "curly\tnot ‘php’\teveryone\n"
        + "minus\trust and -php\tskill:rust\n"
        + "pay\tsalary>100000 or r&d\tskill:salary>100000, skill:r&d\n"
    expect output("record", profile("a", "rust -php R&D") + profile("b", "rust,go ‘php’"))
      == "1\ta\tcurly\n2\ta\tminus\n3\ta\tpay\n4\tb\tcomma\n"
  })
}

test "a search that was saved with invisible characters ignores them" with scenarios {
  (skill, expected) = each(
    ("php", "php plain"),
    ("ph\u{200e}p", "php plain"),
    ("machine learning", "ml no-php"),
    ("café", "no-php split"),
    ("\u{1fb4}", "greek no-php"),
    ("and", "keyword no-php"),
    ("not", "keyword no-php"),
    ("\u{200b}", "bare blank no-php"),
    ("", "bare blank no-php"),
    ("go", "no-php"),
  )

  with_machine(() => {
    unpack(saved_invisible)
    succeed("remove gone")
    expect output("status").contains("segment-000001")
    if each(false, true) { succeed("merge") }
    expect output("list").contains("php\tP\u{ad}HP\u{200b}\t")

    found = output(each("preview", "record"), "\{\"id\":\"a\",\"skills\":[\"rust\",\"{skill}\"]}")
    expect found.lines().filter_map(line => line.cut_last('\t').1).join(" ") == expected
  })
}

// The manifest as the last version before `rename` had it, so don't change these. That version
// refuses a store whose manifest it can't decode. Those before it know fewer of the fields.
data OldExtent { at: Size, size: Size, checksum: u32 }
data OldSeal { directory: OldExtent, entry_count: Size }
type OldKind = segment | ledger
data OldTableFile { kind: OldKind, number: Size, seal: OldSeal, profile_count: Size }
data OldMark { at: Size = 0, match_count: Size = 0 }
data OldLog { end: OldMark = OldMark {}, milestones: List<OldMark> = [], stamp: List<u8> = [] }

data OldManifest is Bytes {
  next_number: Size = 1,
  segments: List<OldTableFile> = [],
  search_count: Size = 0,
  ledgers: List<OldTableFile> = [],
  profile_count: Size = 0,
  log: OldLog = OldLog {},
  board_count: Size = 0,
}

fn opens_before_rename() -> Bool {
  frame = read_file_bytes("standing-store/manifest") else panic("a store has a manifest")
  bytes.try_decode<OldManifest>(frame[12..]) is not none
}

// The prefixes of the keys that the earliest version that can open the store knows. It would pass
// over any others, so a new kind of row needs a new `layout.store_version`. These are
// written out apart from layout.stet, so that a slip there can't change them.
fn known_rows(version: Size) -> List<Text> {
  first: List<Text> = ["segment s", "segment t", "segment v", "ledger b", "ledger p", "ledger t"]
  match version {
    0 => first
    1 => first + ["segment u"]
    else => panic("list the rows of version {version}")
  }
}

pub fn check_rows_are_known() {
  expect not opens_before_rename()
  main_host().run_function(() => stores.view("standing-store", store => {
    known = known_rows(store.manifest.version)
    files = store.manifest.segments + store.manifest.ledgers
    var opened = store.open(files)
    for index, edit table in opened {
      for position in 0..table.entry_count {
        expect known.has("{files[index].kind.name} {table.key_at(position).cut(':').0}")
      }
    }
  }))
}

test "a version from before rename can't open a store that has had one" with scenarios {
  with_store(() => {
    succeed("save a rust")
    succeed("record", ada)
    succeed("rename a b")
    expect not opens_before_rename()
  })
}

test "any change to a store that had a rename in an earlier version keeps out those before it"
    with scenarios {
  change = each(
    "save c go",
    "load -",
    "remove b",
    "rename b c",
    "record profiles",
    "withdraw ada",
    "merge",
  )

  with_machine(() => {
    unpack(saved_renamed)
    expect output("catch-up --all") == "" and opens_before_rename()

    write_file("profiles", bob)
    succeed(change, "c go")
    expect not opens_before_rename()
    expect output("catch-up --all") == "" and output("log") == "1\tada\ta\n"
  })
}

test "a store that a later version has changed is refused, and left as it is" with scenarios {
  with_store(() => {
    succeed("load -", some_searches)
    write_file("profiles", ada)
    var manifest =
      main_host().run_function(() => stores.view("standing-store", store => store.manifest))
    manifest.version += 1
    var frame = List<u8>()
    extents.append_frame(edit frame, manifest)
    write_file("standing-store/manifest", frame)

    before = store_files()
    for command in AnyCommand.all {
      expect run_command(command.arguments) == CommandResult {
        exit_code: 3,
        stderr: "standing: the store in standing-store needs a later version of standing\n",
      }
    }

    expect store_files() == before
  })
}
