// `record` logs each new pair, and never the same one twice.
import tasks
import server/scenarios { CommandResult, check_all_or_nothing, power_loss, run_command }
import /src/main { output, start_open_record, succeed, with_store }
import ./fixtures {
  ada, bob, cy, find_everyone, first_matches, profile, record_two_ledgers, some_searches,
}

test "matches are numbered, printed and kept in the log" with scenarios {
  with_store(() => {
    succeed("load -", some_searches)
    succeed("preview", cy)
    expect output("log") == ""
    expect run_command("record", input: ada + bob) == CommandResult {
      stdout: first_matches,
      stderr: "profiles: 2, candidates: 5, matches: 4, new: 4\n",
    }

    expect output("log") == first_matches
    expect output("log --after 2") == "3\tada\tpaid\n4\tbob\tweb\n"
    expect output("log --after 4") == ""
  })
}

test "a profile that comes again gets only the pairs that are new" with scenarios {
  with_store(() => {
    succeed("load -", some_searches)
    expect output("record", ada + bob + ada) == first_matches
    expect output("record", bob + ada) == ""

    succeed("remove paid")
    succeed("load -", "paid go\nlate rust")
    expect output("record", ada) == "5\tada\tlate\n"
    expect output("record", `{"id":"bob","skills":["php","sql","go"]}`)
      == "6\tbob\teither\n7\tbob\tpaid\n"
    expect output("status").contains("profiles: 2\nmatches: 7\n")
  })
}

test "record keeps the profiles on both sides of a line that it refuses" with scenarios {
  with_store(() => {
    succeed("load -", some_searches)
    outcome = run_command("record", input: ada + "nonsense\n" + bob + "nonsense")
    expect outcome.exit_code == 1 and outcome.stdout == first_matches
    expect output("log") == first_matches
  })
}

test "a merge remembers every log entry of a profile that came several times" with scenarios {
  with_store(() => {
    for id in ["x", "y", "z"] {
      succeed("save {id} go")
      succeed("record", ada + ada)
    }

    succeed("merge")
    expect output("record", ada) == ""
    expect output("log") == "1\tada\tx\n2\tada\ty\n3\tada\tz\n"
  })
}

test "a run that stays open follows what others do to the ledgers" with scenarios {
  with_store(() => {
    record_two_ledgers()
    succeed("save x zig")
    process = start_open_record(profile("a", "zig"), answer: "1\ta\tx\n")

    succeed("withdraw a")
    succeed("record", profile("b", "zig"))
    if each(false, true) { succeed("merge") }
    process.type_text(profile("a", "zig") + profile("b", "zig") + profile("c", "zig"))
    process.close_input()
    expect process.wait_for_exit(1s) == 0 and process.stdout() == "1\ta\tx\n3\tc\tx\n"
    expect output("find zig") == "a\nb\nc\n" and output("status").contains("board: 42\n")
  })
}

test "whatever fails, a batch is recorded wholly or not at all, and never twice" with scenarios {
  with_store(() => {
    succeed("load -", some_searches)
    succeed("record", each("", ada))
    check_all_or_nothing("record", input: ada + bob + cy, reads: ["log", "status", find_everyone])
  })
}

test "after any failure, sending the profiles again records each pair just once" with scenarios {
  with_store(() => {
    succeed("load -", some_searches)
    printed =
      simulate(() => [ada, ada + bob].map(input => run_command("record", input: input).stdout))
    power_loss()

    // Whatever was printed is still there.
    kept = output("log")
    for text in printed { expect text.lines().all(line => kept.contains(line)) }

    succeed("record", ada + bob)
    power_loss()
    expect output("log") == first_matches
  })
}

test "several runs that send the same profiles record each pair once between them" with scenarios {
  with_store(() => {
    succeed("load -", some_searches)
    printed = simulate(only: [], () => tasks.map_index(3, _ => output("record", ada + bob)))
    expect printed.join("") == first_matches and output("log") == first_matches
  })
}
