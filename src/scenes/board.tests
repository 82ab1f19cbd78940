// The board has each person's latest profile, until they withdraw.
import server/scenarios { CommandResult, check_all_or_nothing, run_command }
import /src/main { output, start_open_record, store_files, succeed, with_store }
import ./fixtures { ada, bob, cy, find_everyone, first_matches, profile, some_searches }

test "the board has each profile that record accepts, whether or not it matched" with scenarios {
  with_store(() => {
    succeed("save x go")
    succeed("preview", cy)
    expect run_command("record", input: ada + bob + `{"id":"dee"}` + "\n" + ada).exit_code == 1
    expect output("status").starts_with("searches: 1\nprofiles: 2\nmatches: 1\nboard: 2\nsegments")
  })
}

test "a profile that's sent again unchanged changes no file" with scenarios {
  with_store(() => {
    succeed("save x go")
    succeed("record", profile("a", "zig") + bob)
    succeed("record", profile("a", "go sql"))
    if each(false, true) { succeed("merge") }
    before = store_files()
    succeed("record", bob + profile("a", "go sql"))
    succeed("record", profile("a", "SQL Go go"))
    succeed("record", profile("a", "php") + profile("a", "go sql"))
    expect store_files() == before
  })
}

test "find prints who fits as they are now, in the order of the ids, and changes nothing"
    with scenarios {
  with_store(() => {
    expect run_command("find go") == CommandResult {}
    succeed("record", ["é", "b", "a9", "Z", "a10", "a"].map(id => profile(id, "go")).join(""))
    succeed("record", ada + profile("b", "sql") + profile("a", "zig") + profile("a", "go php"))
    before = store_files()
    expect output("find Go") == "Z\na\na10\na9\nada\né\n"
    expect output("find 'not\u{a0}go\u{200b} or php or salary 120000..'") == "a\nada\nb\n"
    expect run_command("find zig") == CommandResult {}
    expect store_files() == before
  })
}

test "find refuses a query just as save does" with scenarios {
  query = each("rust and -php", "(go", "", "not", "a\tb", "salary 2..1")
  with_store(() => {
    refusal = run_command("find '{query}'")
    expect refusal.exit_code == 1 and refusal == run_command("save x '{query}'")
  })
}

test "withdraw takes all of its profiles off the board, or none" with scenarios {
  with_store(() => {
    succeed("record", ada + bob + cy)
    expect run_command("withdraw ada zed") == CommandResult {
      exit_code: 1,
      stderr: "standing: there's no profile on the board with the id zed\n",
    }

    expect run_command("withdraw").exit_code == 2 and run_command("withdraw 'a b'").exit_code == 2
    expect output(find_everyone) == "ada\nbob\ncy\n"

    expect run_command("withdraw cy ada cy") == CommandResult {}
    expect run_command("withdraw bob ada").exit_code == 1
    expect output(find_everyone) == "bob\n"
    expect output("status").contains("profiles: 3\nmatches: 0\nboard: 1\n")
  })
}

test "someone who's withdrawn keeps their matches, and can come back" with scenarios {
  with_store(() => {
    succeed("load -", some_searches)
    succeed("record", ada + bob)
    succeed("withdraw ada")
    if each(false, true) { succeed("merge") }
    expect output("log") == first_matches

    succeed("save late go")
    expect output("record", ada) == "5\tada\tlate\n" and output("find go") == "ada\n"
    expect output("status").contains("profiles: 2\nmatches: 5\nboard: 2\n")
  })
}

test "a run that's under way brings back someone who withdrew before it got to their line"
    with scenarios {
  with_store(() => {
    succeed("record", ada)
    succeed("save x 'go or php'")
    process = start_open_record(bob, answer: "1\tbob\tx\n")

    succeed("withdraw ada")
    process.type_text(ada)
    process.close_input()
    expect process.wait_for_exit(1s) == 0 and output("log --after 1") == "2\tada\tx\n"
    expect output("find go") == "ada\n"
  })
}

test "whatever fails, profiles are withdrawn wholly or not at all" with scenarios {
  with_store(() => {
    succeed("record", ada + bob + cy)

    // It merges these two. A crash may leave them for the next change to clear away.
    replaced: List<Text> = ["standing-store/ledger-000001", "standing-store/ledger-000002"]
    check_all_or_nothing(
      "withdraw ada cy",
      reads: ["status", find_everyone],
      ignored_files: replaced,
    )
  })
}

test "a board is recorded, withdrawn from, searched and caught up" with scenarios {
  with_store(() => {
    people = """
      \{"id": "cy", "skills": ["rust", "sql"], "salary": 150000}
      \{"id": "ada", "skills": ["Rust", "SQL"], "salary": 120000}
      \{"id": "bo", "skills": ["go", "php"], "salary": 100000}
      \{"id": "Di", "skills": ["php"]}
      \{"id": "eve", "skills": ["php", "rust", "sql"], "salary": 95000}
      \{"id": "fay", "skills": ["php"]}
      \{"id": "bo", "skills": ["go", "sql"]}
      \{"id": "ada", "skills": ["php"], "salery": 1}
      """
    recorded = run_command("record", input: people)
    expect recorded.exit_code == 1 and recorded.stdout == "" and recorded.stderr.contains("line 8")
    expect output("withdraw eve fay") == ""

    searches = "backend sql and (rust or go) and salary 90000..140000\n"
      + "both rust and php\nno-php not php\nrusty rust\n"
    expect output("load -", searches) == ""
    expect output("list").lines() == [
      "backend\tsql and (rust or go) and salary 90000..140000\t"
        + "salary:90000, salary:100000, salary:110000, salary:120000, salary:130000, salary:140000",
      "both\trust and php\tskill:php",
      "no-php\tnot php\teveryone",
      "rusty\trust\tskill:rust",
    ]

    expect output("find 'php or sql and not salary 130000..'") == "Di\nada\nbo\n"
    expect output("catch-up no-php backend no-php")
      == "1\tada\tbackend\n2\tada\tno-php\n3\tbo\tno-php\n4\tcy\tno-php\n"
    expect output("record", people.lines()[1] + "\n" + people.lines()[4])
      == "5\tada\trusty\n6\teve\tbackend\n7\teve\tboth\n8\teve\trusty\n"
  })
}
