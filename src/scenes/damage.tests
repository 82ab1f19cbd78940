// A damaged file is reported, and so is a log that another copy has rewritten.
import server/scenarios { CommandResult, read_file_bytes, remove_file, run_command, write_file }
import /src/main { copy_store, output, start_open_record, succeed, with_store }
import ./fixtures { ada, bob, cy, first_matches, profile, some_searches }
import ./saved_stores { saved_store, unpack }

test "a file that's damaged or missing stops a recording, and nothing is written over"
    with scenarios {
  with_store(() => {
    succeed("load -", some_searches)
    succeed("record", ada + bob)
    path = "standing-store/" + each("manifest", "segment-000001", "ledger-000002", "matches")
    sound = read_file_bytes(path) else panic("the store has this file")
    match each(0..4) {
      0 => remove_file(path)
      1 => write_file(path, [])
      2 => write_file(path, sound[..sound.size - 1])
      else => write_file(path, sound.map(_ => u8(0)))
    }

    damaged = read_file_bytes(path)
    expect run_command("record", input: ada + bob) is CommandResult { exit_code: 3, stdout: "", .. }
    _ = run_command("init")
    expect read_file_bytes(path) == damaged
    write_file(path, sound)
    expect output("record", ada + bob) == "" and output("log") == first_matches
  })
}

// Each of these commands has to read the whole of its file, which is one block in a small store.
table Reading | file: Str        | arguments: Str {
  status      | "manifest"       | "status"
  save        | "manifest"       | "save new go"
  list        | "segment-000001" | "list"
  preview     | "segment-000001" | "preview profiles"
  merge       | "segment-000001" | "merge"
  rename      | "segment-000001" | "rename a c"
  count       | "ledger-000002"  | "save new go"
  recall      | "ledger-000002"  | "record profiles"
  find        | "ledger-000002"  | "find go"
  withdraw    | "ledger-000002"  | "withdraw ada"
  catch_up    | "ledger-000002"  | "catch-up --all"
  log         | "matches"        | "log"
  repeat      | "matches"        | "record profiles"
}

test "a change to any byte of a file, or a cut there, is reported and changes nothing"
    with scenarios {
  set_time_limit(120s)
  reading = each(Reading.all)
  with_store(() => {
    succeed("load -", "a go\nb not php")
    write_file("profiles", ada)
    succeed("record profiles")
    before = output("status") + output("list") + output("log")

    path = "standing-store/{reading.file}"
    sound = read_file_bytes(path) else panic("the store has this file")
    for at in 0..sound.size {
      var changed = copy sound
      changed[at] ^= 1
      for damaged in [changed, sound[..at].list(), List.filled(at, u8(0))] {
        write_file(path, damaged)
        expect run_command(reading.arguments)
          == CommandResult { exit_code: 3, stderr: "standing: \"{path}\" is damaged\n" }
        expect read_file_bytes(path) == damaged
      }
    }

    write_file(path, sound)
    expect output("status") + output("list") + output("log") == before
  })
}

test "a manifest with bytes after its end is damaged" with scenarios {
  with_store(() => {
    sound = read_file_bytes("standing-store/manifest") else panic("a store has a manifest")
    write_file("standing-store/manifest", sound + sound)
    expect run_command(each("status", "init")).exit_code == 3
  })
}

// The names are all as long, so that two stores' log entries line up.
type Applicant = ann | ben | eve

fn record_each(store: Str, applicants: [Applicant]) {
  for who in applicants { succeed("--store {store} record", profile(who.name, "zig")) }
}

test "whatever two copies have recorded, one's log is never taken for the other's" (
  is_old_store: Bool,
  ours: (Applicant, List<Applicant>),
  theirs: List<Applicant>,
  has_same_ending: Bool,
) with scenarios {
  set_time_limit(120s)
  with_store(() => {
    if is_old_store { unpack(saved_store) }
    succeed("save zig zig")
    succeed("record", cy)
    copy_store("trial")
    record_each("standing-store", [ours.0] + ours.1)
    record_each("trial", theirs)
    if has_same_ending {
      for store in ["standing-store", "trial"] {
        succeed("--store {store} record", profile("zoe", "zig"))
      }
    }

    copy_store("backup")
    before = output("log")
    status = output("status")
    foreign = read_file_bytes("trial/matches") else panic("it has recorded")
    write_file("standing-store/matches", foreign)
    damaged = CommandResult {
      exit_code: 3,
      stderr: "standing: \"standing-store/matches\" is damaged\n",
    }

    for after in [0, 1, 1000] { expect run_command("log --after {after}") == damaged }
    for input in [profile("new", "zig"), profile("eve", "zig"), cy, ""] {
      expect run_command("record", input: input) == damaged
    }

    expect run_command("catch-up --all") == damaged
    expect read_file_bytes("standing-store/matches") == foreign and output("status") == status
    expect output("--store backup log") == before
    expect output("--store backup record", profile("new", "zig")).ends_with("\tnew\tzig\n")
  })
}

test "a run that stays open notices that its log has been replaced" with scenarios {
  with_store(() => {
    succeed("save zig zig")
    copy_store("trial")
    record_each("trial", [:eve])
    process = start_open_record(profile("ann", "zig"), answer: "1\tann\tzig\n")

    write_file("standing-store/matches", read_file_bytes("trial/matches") else panic("it has one"))
    process.type_text(profile("ben", "zig"))
    expect process.wait_for_exit(1s) == 3 and process.stdout() == "1\tann\tzig\n"
  })
}
