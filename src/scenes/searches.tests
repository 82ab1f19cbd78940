// Saving, loading and removing searches, which is all or nothing.
import server/scenarios { CommandResult, check_all_or_nothing, run_command, write_file }
import /src/main { output, succeed, with_store }
import ./fixtures { profile }

test "searches are saved, replaced and removed" with scenarios {
  with_store(() => {
    succeed("load -", "b Rust or go\r\n\n  a\tnot php \nc sql")
    succeed("save c 'zig and not sql'")
    expect output("list")
      == "a\tnot php\teveryone\nb\tRust or go\tskill:rust, skill:go\nc\tzig and not sql\tskill:zig\n"

    succeed("remove b c b")
    succeed("init")
    expect output("list") == "a\tnot php\teveryone\n"
    expect output("status").contains("searches: 1\n")
  })
}

test "saving the same text again does nothing" with scenarios {
  with_store(() => {
    succeed("save x 'sql and go'")
    succeed("record", profile("a", "sql"))
    before = output("status") + output("list")
    succeed("save x 'sql and go'")
    expect output("status") + output("list") == before
  })
}

test "a command with one bad search changes nothing" with scenarios {
  with_store(() => {
    succeed("save a go")
    expect run_command("load -", input: "b sql\nc sql rust") == CommandResult {
      exit_code: 1,
      stderr: "standing: line 2: expected \"and\", \"or\" or the end, at column 5 of the query\n",
    }

    expect run_command("load -", input: "b sql\nb go")
      == CommandResult { exit_code: 1, stderr: "standing: line 2: an earlier line has the id b\n" }
    expect run_command("remove a b")
      == CommandResult { exit_code: 1, stderr: "standing: there's no search with the id b\n" }
    expect run_command("save b '(go'").exit_code == 1
    expect run_command("save 'b c' go").exit_code == 2
    expect output("list") == "a\tgo\tskill:go\n"
  })
}

test "load refuses a line that has no query, or a bad id or encoding" with scenarios {
  with_store(() => {
    line = each("b".bytes, "b\u{1} go".bytes, ['b', ' ', 0xff])
    outcome = run_command("load -", input: concat(["a go\n", line]))
    expect outcome.exit_code == 1 and outcome.stderr.starts_with("standing: line 2: ")
    expect output("list") == ""
  })
}

test "load has no comments, and a range without salary is a skill" with scenarios {
  with_store(() => {
    succeed("load -", "# backend\nnot java\npay 90000..140000")
    expect output("list")
      == "#\tbackend\tskill:backend\nnot\tjava\tskill:java\npay\t90000..140000\tskill:90000..140000\n"
  })
}

test "a slip in a query is refused, and isn't saved as a skill" with scenarios {
  with_store(() => {
    (query, column) = each(
      ("rust and -php", 10),
      ("rust,go", 1),
      ("salary>100000", 1),
      ("'rust'", 1),
      ("not ‘php’", 5),
    )

    reason = "such a skill needs double quotes, at column {column} of the query\n"
    saved = run_command("save j \"{query}\"")
    expect saved.exit_code == 1 and saved.stderr.ends_with(reason)

    loaded = run_command("load -", input: "ok rust\nj {query}\n")
    expect loaded.exit_code == 1 and loaded.stderr.ends_with(reason)
    expect loaded.stderr.starts_with("standing: line 2: ") and output("list") == ""
  })
}

test "whatever fails, searches are changed wholly or not at all" with scenarios {
  with_store(() => {
    succeed("load -", "a go\nb sql")
    write_file("more", "b rust\nc not php")
    check_all_or_nothing(each("load more", "remove a b"), reads: ["list", "status"])
  })
}
