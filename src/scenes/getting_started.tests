// Making a store, filling it with made-up lines, and using one from start to end.
import server/scenarios { CommandResult, check_all_or_nothing, read_file, run_command, write_file }
import /src/main { output, succeed, with_machine, with_store }

test "only init makes a store, and only in an empty folder" with scenarios {
  with_machine(() => {
    expect run_command("status") == CommandResult {
      exit_code: 3,
      stderr: "standing: there's no store in standing-store (\"standing init\" makes one)\n",
    }

    expect run_command("init") == CommandResult {}
    expect output("status").contains("segments: 0\n")

    write_file("other/matches", "mine")
    expect run_command("--store other init") == CommandResult {
      exit_code: 3,
      stderr: "standing: \"other\" has files in it, and no manifest\n",
    }

    expect read_file("other/matches") == "mine"
  })
}

test "whatever fails, init makes a whole store or none" with scenarios {
  with_machine(() => check_all_or_nothing("init", reads: ["status"]))
}

test "made-up searches and profiles are valid, repeatable, and sometimes match" with scenarios {
  with_store(() => {
    searches = output("invent searches 100")
    expect searches.lines().size == 100 and searches == output("invent searches 100 --seed 1")
    succeed("load -", searches + output("invent searches 100 --seed 2"))
    expect output("record", output("invent profiles 30")) != ""
    expect output("status").starts_with("searches: 200\nprofiles: 30\n")
  })
}

test "a named store is filled from files, caught up, merged and previewed" with scenarios {
  with_machine(() => {
    write_file(
      "people.jsonl",
      """
        \{"id": "cy", "skills": ["sql", "php"], "salary": 90000}
        \{"id": "ada", "skills": ["SQL", "go"], "salary": 120000}
        \{"id": "bo", "skills": ["sql"]}
        """
        + "\n",
    )
    write_file(
      "searches.txt",
      "pay sql and salary 90000..120000\nboth go and sql\nno-php not php\n",
    )
    expect output("--store jobs init") == ""
    expect output("-s jobs record people.jsonl") == ""
    expect output("-s jobs load searches.txt") == ""
    expect output("-s jobs catch-up --all")
      == "1\tada\tboth\n2\tada\tno-php\n3\tada\tpay\n4\tbo\tno-php\n5\tcy\tpay\n"

    later = """
      \{"id": "bo", "skills": ["go"]}
      \{"id": "cy", "skills": ["go"], "salary": 90000}
      \{"id": "di", "skills": ["go"], "salary": 100000}
      """
    expect output("-s jobs record", later + "\n") == "6\tcy\tno-php\n7\tdi\tno-php\n"
    expect output("-s jobs merge") == ""
    expect output("-s jobs list").lines() == [
      "both\tgo and sql\tskill:sql",
      "no-php\tnot php\teveryone",
      "pay\tsql and salary 90000..120000\tskill:sql",
    ]

    visitors = """
      \{"id": "eve", "skills": ["php", "sql", "go"], "salary": 120001}
      \{"id": "ada", "skills": ["SQL", "go"], "salary": 120000}
      """
    expect output("-s jobs preview", visitors + "\n")
      == "eve\tboth\nada\tboth\nada\tno-php\nada\tpay\n"
  })
}
