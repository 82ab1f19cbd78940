// The store's unused files are cleared away, and the owner's are left. After a merge, no file has
// what a withdrawn or replaced profile said.
import file_details
import system
import server/scenarios {
  CommandResult, main_host, power_loss, read_file, read_file_bytes, remove_file, run_command,
  write_file,
}
import /src/main { copy_store, output, store_files, succeed, with_store }
import ./fixtures { profile, record_two_ledgers }
import ./saved_stores { saved_renamed }

test "a change removes what an unfinished one left, and no file of anyone else's" with scenarios {
  with_store(() => {
    leftovers = ["segment-000007", "ledger-000008", ".segment-000002.65194d3fdf8b5243.saving~"]
    others = [
      "notes.txt", "segment-000001.bak", "backup-000001", "segment-1", "ledger-2026",
      "ledger-202612",
    ]
    for name in leftovers[..] + others { write_file("standing-store/{name}", "x") }
    succeed("save a go")
    for name in leftovers { expect read_file("standing-store/{name}") is none }
    for name in others { expect read_file("standing-store/{name}") == "x" }
  })
}

fn some_file_has(word: Str) -> Bool { store_files().any((_, contents) => contents.contains(word)) }

// What two people say before one is withdrawn and the other replaced.
const secrets = `{"id":"left","skills":["go","secret-a"],"salary":7770000}`
  + "\n"
  + `{"id":"changed","skills":["secret-b"],"salary":7770000}`
  + "\n"

fn has_secrets() -> Bool { some_file_has("secret") or some_file_has("777") }

test "after a merge, no file has what a withdrawn or replaced profile said" with scenarios {
  with_store(() => {
    if each(false, true) { record_two_ledgers() }
    succeed("save x go")
    if each(false, true) {
      succeed("record", secrets + profile("changed", "go"))
    } else {
      succeed("record", secrets)
      succeed("merge")
      succeed("record", profile("changed", "go"))
    }

    expect has_secrets()
    succeed("withdraw left")
    succeed("merge")
    expect not has_secrets()
    expect output("log").contains("\tleft\tx\n") and output("record", secrets) == ""
  })
}

test "a profile that's replaced in its own batch leaves nothing in a lone ledger" with scenarios {
  with_store(() => {
    succeed("record", secrets + profile("left", "") + profile("changed", ""))
    expect not has_secrets()
  })
}

test "whatever fails, nothing that was taken back outlasts a merge that succeeds" with scenarios {
  with_store(() => {
    succeed("record", secrets + List.filled_by(30, i => profile("p{i}", "go")).join(""))
    succeed("withdraw left changed")
    expect has_secrets()
    exit_code = simulate(() => run_command("merge").exit_code)
    if exit_code != 0 { succeed("merge") }
    power_loss()
    expect not has_secrets()
  })
}

test "after a backup is copied over the store, a merge still erases a withdrawn profile"
    with scenarios {
  with_store(() => {
    succeed("record", profile("ada", "secret-skill"))
    copy_store("backup")
    for number in 1..=12 { succeed("record", profile("p{number}", "rust")) }
    copy_store("standing-store", from: "backup")
    succeed("withdraw ada")
    succeed("merge")
    expect not has_secrets()
  })
}

// Each of these writes at least one table, and `number` makes it differ from the others.
type Work = record | save | merge | record_secret

fn do_work(work: Work, number: Int) {
  match work {
    :record => succeed("record", profile("p{number}", "go"))
    :save => succeed("save s{number} go")
    :merge => succeed("merge")
    :record_secret => succeed("record", profile("left", "secret-{number}"))
  }
}

// The paths of the tables that `status` shows, with the manifest and the log.
fn live_files() -> List<Text> {
  names = output("status")
    .words()
    .filter_map(word => word.strip_suffix(":"))
    .filter(word => word.has('-'))
  (names.map(name => "{name}") + ["manifest", "matches"]).map(name => "standing-store/{name}")
}

test "however old the backup was, a merge leaves just the live files and the owner's own" (
  before_backup: List<Work>,
  after_backup: List<(Work, Work, Work)>,
  after_restore: List<Work>,
) with scenarios {
  set_time_limit(120s)
  with_store(() => {
    succeed("record", secrets)
    own = Map<Text, List<u8>>.of_pairs([
      ("standing-store/notes.txt", copy secrets.bytes),
      ("standing-store/ledger-202611", copy secrets.bytes),
      ("standing-store/ledger-202612", store_files()["standing-store/ledger-000001"]),
      ("standing-store/ledger-000001.bak", store_files()["standing-store/ledger-000001"]),
      ("standing-store/segment-202701", []),
      ("standing-store/ledger-202702/inside", copy secrets.bytes),
    ])
    for path, contents in own { write_file(path, contents) }

    for number, work in before_backup { do_work(work, number) }
    copy_store("backup")
    for number, work in after_backup.flat_map(((a, b, c)) => [a, b, c]) {
      do_work(work, 1000 + number)
    }

    copy_store("standing-store", from: "backup")
    for number, work in after_restore { do_work(work, 2000 + number) }
    succeed("withdraw left changed")
    succeed("merge")
    power_loss()

    files = store_files()
    expect files.keys().sorted() == (live_files() + own.keys()).sorted()
    for path, contents in files {
      expect if own.get(path) is some(kept) {
        contents == kept
      } else {
        not contents.contains("secret")
      }
    }
  })
}

// Returns the path of a ledger that has the secrets, and is far ahead of the restored manifest.
fn restore_early_backup() -> Text {
  copy_store("backup")
  for number in 0..8 { succeed("save x{number} go") }
  succeed("record", secrets)
  copy_store("standing-store", from: "backup")
  store_files().keys().first_where(path => path.contains("ledger-")) else panic("it has recorded")
}

fn doubt(path: Str) -> CommandResult {
  CommandResult {
    exit_code: 3,
    stderr: "standing: couldn't make sure that {path.cut('/').1 else path} in standing-store has no withdrawn profile: "
      + "remove it, or rename it if it's yours\n",
  }
}

test "a merge erases a stray ledger that's damaged anywhere, or else names it" with scenarios {
  set_time_limit(120s)
  with_store(() => {
    path = restore_early_backup()
    sound = store_files()[path]
    for at in 0..sound.size {
      var changed = copy sound
      changed[at] ^= 1
      for damaged in [changed, sound[..at].list(), List.filled(at, u8(0)) + sound[at..]] {
        if not damaged.contains("secret") { continue }
        write_file(path, damaged)
        outcome = run_command("merge")
        expect outcome == if has_secrets() { doubt(path) } else { CommandResult {} }
      }
    }
  })
}

test "a merge names a stray ledger that an earlier version wrote, since it may be the owner's copy"
    with scenarios {
  with_store(() => {
    (_, ledger) =
      saved_renamed.first_where(((name, _)) => name == "ledger-000002") else panic("it has one")
    path = "standing-store/ledger-000019"
    write_file(path, ledger)
    succeed("save x go")
    expect run_command("merge") == doubt(path) and read_file_bytes(path) == ledger.list()

    remove_file(path)
    write_file("{path}.mine", ledger)
    succeed("merge")
  })
}

test "a merge names a stray or unfinished ledger that it can't open" with scenarios {
  with_store(() => {
    stray = restore_early_backup()
    path = each(stray, "standing-store/.ledger-000030.65194d3fdf8b5243.saving~")
    write_file(path, store_files()[stray])
    main_host().run_function(() => file_details.chmod(system.any_path(path), 0))
    outcome = run_command("merge")
    expect outcome.exit_code == 3 and outcome.stderr.contains(path.trim_prefix("standing-store/"))
  })
}

test "whatever fails, no stray ledger outlasts a merge that succeeds" with scenarios {
  with_store(() => {
    _ = restore_early_backup()
    exit_code = simulate(() => run_command("merge").exit_code)
    if exit_code != 0 { succeed("merge") }
    power_loss()
    expect not has_secrets()
  })
}
