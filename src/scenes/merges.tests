// Merges keep the tables few, and lose nothing.
import server/scenarios { check_all_or_nothing, write_file }
import /src/main { output, succeed, with_store }
import ./fixtures { ada, ballast, bob, cy, find_everyone, profile, some_searches }

test "many small changes leave few tables" with scenarios {
  with_store(() => {
    for number in 0..32 {
      succeed("save s{number} go")
      succeed("record", profile("p{number}", "sql"))
    }

    status = output("status")
    expect status.count("segment-") <= 5 and status.count("ledger-") <= 5
  })
}

test "a merge of nothing but removed searches leaves no segment" with scenarios {
  with_store(() => {
    succeed("merge")
    succeed("save x go")
    succeed("remove x")
    succeed("merge")
    expect output("status").contains("segments: 0\n")
  })
}

test "whatever fails, a merge loses nothing" with scenarios {
  with_store(() => {
    succeed("load -", ballast() + some_searches)
    succeed("remove web")
    succeed("record", ada + bob)
    write_file("profiles", ada + bob + cy)
    check_all_or_nothing("merge", reads: ["list", "log", "preview profiles", find_everyone])
  })
}
