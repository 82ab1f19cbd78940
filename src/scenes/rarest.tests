// A search is filed under its rarest term, by counts that follow the board.
import server/scenarios { read_file, run_command }
import /src/main { output, succeed, with_store }
import ./fixtures { ada, profile, record_two_ledgers }

test "a search is filed under the term that the fewest profiles have" with scenarios {
  with_store(() => {
    succeed("record", profile("a", "sql go") + profile("b", "sql zig zig zig"))
    succeed("record", profile("c", "sql go") + profile("b", "zig").repeat(3))
    succeed("record", ada)
    succeed("load -", "x sql and go and zig\ny salary 120000..120001 and not (not java)")
    expect output("list")
      == "x\tsql and go and zig\tskill:zig\ny\tsalary 120000..120001 and not (not java)\tskill:java\n"
    expect run_command("preview", input: profile("d", "sql go")).stderr
      == "profiles: 1, candidates: 0, matches: 0\n"
  })
}

test "a skill that's required by way of two exclusions is counted too" with scenarios {
  with_store(() => {
    succeed("record", profile("a", "sql zig") + profile("b", "sql"))
    succeed("save x 'not (not sql or not zig)'")
    expect output("list") == "x\tnot (not sql or not zig)\tskill:zig\n"
  })
}

test "a merge files searches again, by the newest counts" with scenarios {
  with_store(() => {
    succeed("save x 'sql and go'")
    succeed("record", profile("a", "sql"))
    expect output("list") == "x\tsql and go\tskill:sql\n"

    succeed("merge")
    expect output("list") == "x\tsql and go\tskill:go\n"
    expect read_file("standing-store/segment-000001") is none

    // So does a merge that a save sets off.
    succeed("record", profile("b", "go"))
    succeed("record", profile("c", "go"))
    succeed("save y 'zig and rust'")
    expect output("list") == "x\tsql and go\tskill:sql\ny\tzig and rust\tskill:zig\n"
  })
}

test "a term's count is the total of every ledger's, before and after they merge" with scenarios {
  with_store(() => {
    record_two_ledgers()
    succeed("save x 'rust and sql and go'")
    expect output("list") == "x\trust and sql and go\tskill:go\n"

    succeed("merge")
    expect output("status").contains("ledgers: 1\n")
    expect output("list") == "x\trust and sql and go\tskill:go\n"
  })
}

test "a replaced profile's terms stop counting, before and after the ledgers merge" with scenarios {
  with_store(() => {
    record_two_ledgers()
    succeed("record", ["old-2", "old-3", "old-4"].map(id => profile(id, "go")).join(""))
    expect not output("status").contains("ledgers: 1\n")
    if each(false, true) { succeed("merge") }
    succeed("save x 'go and sql and rust'")
    expect output("list") == "x\tgo and sql and rust\tskill:rust\n"
  })
}

test "a withdrawal outlasts a merge that leaves the profile's ledger alone" with scenarios {
  with_store(() => {
    record_two_ledgers()
    for id in ["old-2", "old-3", "old-4"] { succeed("withdraw {id}") }
    status = output("status")
    expect status.contains("ledger-000001") and status.count("ledger-") < 5
    if each(false, true) { succeed("merge") }
    expect output("find rust") == "new-3\nold-0\nold-1\n"

    succeed("save x 'go and sql and rust'")
    expect output("list") == "x\tgo and sql and rust\tskill:rust\n"
  })
}
