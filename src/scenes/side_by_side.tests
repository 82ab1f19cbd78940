// Commands that run at the same time act as if one ran after the other.
import tasks
import server/scenarios { check_concurrent, write_file }
import /src/main { output, succeed, with_machine, with_store }
import ./fixtures { AnyCommand, ada, bob, cy, find_everyone, profile, some_searches }

test "two commands at once act as if one ran after the other" (
  first: AnyCommand,
  second: AnyCommand,
) with scenarios {
  set_time_limit(120s)
  with_store(() => {
    succeed("save no-php 'not php'")
    succeed("record", cy + profile("dee", "go php sql"))
    succeed("load -", some_searches)
    write_file("profiles", ada + bob)
    check_concurrent(first.arguments, second.arguments, reads: [
      "list",
      "log",
      "status",
      find_everyone,
    ])
  })
}

test "a reader finds its files, though a merge is replacing them" with scenarios {
  with_store(() => {
    succeed("load -", some_searches)
    write_file("profiles", ada + bob)
    check_concurrent(each("list", "preview profiles"), "merge", reads: ["list"])
  })
}

test "find sees one board, though a batch and its merge are replacing the ledgers" with scenarios {
  with_store(() => {
    succeed("record", profile("a", "go") + profile("z", "sql"))
    write_file("swapped", profile("a", "sql") + profile("z", "go"))
    check_concurrent("find go", "record swapped", reads: ["find go"])
  })
}

test "a run that's making the store doesn't undo what another has saved in it" with scenarios {
  with_machine(() => {
    _ = simulate(only: [], () => tasks.map_index(3, number => {
      succeed("init")
      succeed("save s{number} go")
    }))

    expect output("list") == "s0\tgo\tskill:go\ns1\tgo\tskill:go\ns2\tgo\tskill:go\n"
  })
}
