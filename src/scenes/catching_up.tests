// `catch-up` logs the board's new pairs in batches, and never the same one twice.
import tasks
import server/scenarios {
  CommandResult, becomes_true, check_all_or_nothing, power_loss, run_command, set_disk_fault,
  start_command, write_file,
}
import /src/main { output, second_column, store_files, succeed, with_store }
import ./fixtures {
  ada, bob, cy, find_everyone, first_matches, profile, record_large_profiles, some_searches,
}

test "catch-up logs the board's new pairs, by profile and then by search" with scenarios {
  with_store(() => {
    expect output("catch-up --all") == ""
    succeed("save either 'go or rust'")
    expect output("record", cy + bob + ada) == "1\tada\teither\n"
    succeed("withdraw cy")
    succeed("load -", some_searches)
    expect output("log --after 1") == ""

    expect run_command("catch-up --all") == CommandResult {
      stdout: "2\tada\tno-php\n3\tada\tpaid\n4\tbob\tweb\n",
      stderr: "profiles: 2, candidates: 5, matches: 4, new: 3\n",
    }

    before = store_files()
    expect output("catch-up --all") == "" and output("record", ada + bob) == ""
    expect output("log") == first_matches and store_files() == before
  })
}

test "catch-up takes either --all, or ids that are all saved" with scenarios {
  with_store(() => {
    expect run_command("catch-up x").exit_code == 1
    succeed("record", ada)
    succeed("load -", "x go\ngone go")
    succeed("remove gone")
    expect run_command("catch-up x gone")
      == CommandResult { exit_code: 1, stderr: "standing: there's no search with the id gone\n" }
    for operands in ["", "x --all", "--all x", "'x y'"] {
      expect run_command("catch-up {operands}").exit_code == 2
    }

    expect output("log") == ""
  })
}

test "whatever fails, a batch is caught up wholly or not at all, and never twice" with scenarios {
  with_store(() => {
    succeed("record", ada + bob + cy)
    succeed("load -", some_searches)
    check_all_or_nothing(each("catch-up --all", "catch-up web no-php"), reads: [
      "log",
      "status",
      find_everyone,
    ])
  })
}

test "after any failure, catching up again logs the rest" with scenarios {
  set_time_limit(120s)
  with_store(() => {
    record_large_profiles(["a", "b"])
    succeed("record", profile("c", "go"))
    succeed("save x go")
    printed = simulate(() => run_command("catch-up x").stdout)
    power_loss()
    kept = output("log")
    expect kept.starts_with(printed)
    expect kept + output("catch-up x") == "1\ta\tx\n2\tb\tx\n3\tc\tx\n"
  })
}

test "record and catch-up log each pair once between them" with scenarios {
  with_store(() => {
    succeed("record", ada + bob)
    succeed("load -", some_searches)
    commands = ["record", "catch-up --all", "catch-up web paid no-php either"]
    printed = simulate(only: [], () => tasks.map(commands, command => output(command, ada + bob)))
    expect printed.join("") == first_matches and output("log") == first_matches
  })
}

// What another command may do while `web` and `work` are being caught up, and the pairs that the
// last person then gets.
table Interruption | arguments: Str     | last_pairs: Str {
  nothing          | "status"           | "web work"
  withdraw         | "withdraw f"       | ""
  replace          | "record retrained" | ""
  remove           | "remove web"       | "work"
  edit_search      | "save work sql"    | "web"
  merge            | "merge"            | "web work"
}

test "a long catch-up lets another command in, and its next batch sees the change" with scenarios {
  set_time_limit(120s)
  interruption = each(Interruption.all)
  with_store(() => {
    record_large_profiles(["a", "b", "c", "d", "e", "f"])
    succeed("load -", "web go\nwork not php")
    write_file("retrained", profile("f", "php"))
    set_disk_fault(:slow(1s))
    catching_up = start_command(each("catch-up --all", "catch-up web work"))
    expect becomes_true(5m, () => catching_up.stdout() != "")

    succeed(interruption.arguments)
    expect not catching_up.stdout().contains("\td\t")
    expect catching_up.wait_for_exit(30m) == 0 and catching_up.stdout() == output("log")

    pairs_of_last = output("log").lines().filter_map(line => line.cut_text("\tf\t").1)
    expect pairs_of_last.join(" ") == interruption.last_pairs
  })
}

test "a long catch-up passes over an id that's renamed, and --all goes on with the new one"
    with scenarios {
  set_time_limit(120s)
  (operands, last_pairs) = each(("web work", "work"), ("--all", "work www"))
  with_store(() => {
    record_large_profiles(["a", "b", "c", "d", "e", "f"])
    succeed("load -", "web go\nwork not php")
    set_disk_fault(:slow(1s))
    catching_up = start_command("catch-up {operands}")
    expect becomes_true(5m, () => catching_up.stdout() != "")

    succeed("rename web www")
    expect catching_up.wait_for_exit(30m) == 0
    expect output("log").lines().filter_map(line => line.cut_text("\tf\t").1).join(" ")
      == last_pairs

    // Finishing it gives everyone both searches, once.
    succeed("catch-up www")
    expect second_column(output("log")).sorted().join("") == "aabbccddeeff"
  })
}
