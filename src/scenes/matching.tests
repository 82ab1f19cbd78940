// A profile matches exactly the searches that are saved and that it fits.
import server/scenarios { CommandResult, run_command }
import /src/main { output, start_open_record, succeed, with_store }
import ./fixtures { ada, ballast, bob, cy, profile, some_searches }

test "preview prints the searches that each profile fits" with scenarios {
  with_store(() => {
    succeed("load -", some_searches)
    expect run_command("preview", input: ada + bob + cy) == CommandResult {
      stdout: "ada\teither\nada\tno-php\nada\tpaid\nbob\tweb\ncy\tno-php\n",
      stderr: "profiles: 3, candidates: 6, matches: 5\n",
    }
  })
}

test "a search that was replaced or removed no longer matches" with scenarios {
  with_store(() => {
    succeed("load -", ballast() + some_searches)
    succeed("remove no-php")
    succeed("save either sql")
    expect output("status").contains("segments: 2\n")
    expect output("preview", ada + bob + cy) == "ada\tpaid\nbob\teither\nbob\tweb\n"

    succeed("merge")
    expect output("status").contains("segments: 1\n")
    expect output("preview", ada + bob + cy) == "ada\tpaid\nbob\teither\nbob\tweb\n"
  })
}

test "a line that isn't a profile is reported, and the rest are matched" with scenarios {
  with_store(() => {
    succeed("save all 'not zig'")
    outcome = run_command("preview", input: ada + "\n\{}\n" + cy.trim())
    expect outcome.exit_code == 1 and outcome.stdout == "ada\tall\ncy\tall\n"
    expect outcome.stderr.starts_with("standing: line 3: ")
    expect run_command("preview", input: cy + `{"id":"a","skills":[],"x":1}`).stderr.lines()[0]
      == "standing: line 2: the name at column 23 isn't allowed here"
  })
}

test "a run that stays open answers each profile, and follows changes to the searches"
    with scenarios {
  with_store(() => {
    succeed("save old go")
    process = start_open_record(ada, answer: "1\tada\told\n")

    succeed("save new php")
    succeed("remove old")
    succeed("merge")
    process.type_text(profile("dee", "go php"))
    process.close_input()
    expect process.wait_for_exit(1s) == 0
    expect process.stdout() == "1\tada\told\n2\tdee\tnew\n"
  })
}

test "a run that stays open follows a change that leaves the oldest segment alone" with scenarios {
  with_store(() => {
    succeed("load -", ballast() + "old go")
    process = start_open_record(ada, answer: "1\tada\told\n")

    succeed("save new php")
    succeed("remove old")
    expect output("status").contains("segment-000001")
    process.type_text(profile("dee", "go php"))
    process.close_input()
    expect process.wait_for_exit(1s) == 0
    expect process.stdout() == "1\tada\told\n2\tdee\tnew\n"
    expect process.stderr() == "profiles: 2, candidates: 2, matches: 2, new: 2\n"
  })
}
