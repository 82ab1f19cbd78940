// A rename changes only what a search is called, and repeats none of its pairs.
import tasks
import server/scenarios { CommandResult, check_concurrent, power_loss, run_command }
import /src/main {
  output, second_column, start_open_record, store_files, succeed, with_machine, with_store,
}
import ./fixtures { ada, ballast, bob, profile }
import ./saved_stores { saved_invisible, saved_slips, saved_spaces, saved_store, unpack }

test "a renamed search is listed and logged as its new id, and the log's old lines stay"
    with scenarios {
  with_store(() => {
    succeed("load -", "acme-backend Rust or go\nacme-web react\nbolt-any not php\n")
    earlier = "1\tada\tacme-backend\n2\tada\tbolt-any\n"
    expect output("record", `{"id":"ada","skills":["rust"],"salary":120000}`) == earlier
    expect run_command("rename acme-backend globex-backend") == CommandResult {}
    expect output("status").starts_with("searches: 3\nprofiles: 1\nmatches: 2\nboard: 1\n")

    refusal = run_command("rename acme-web bolt-any")
    expect refusal.exit_code == 1 and refusal.stdout == "" and refusal.stderr.contains("bolt-any")
    expect output("list").lines() == [
      "acme-web\treact\tskill:react",
      "bolt-any\tnot php\teveryone",
      "globex-backend\tRust or go\tskill:rust, skill:go",
    ]

    later = "3\tbo\tacme-web\n4\tbo\tbolt-any\n5\tbo\tglobex-backend\n"
    expect output("record", profile("bo", "Go react")) == later
    expect output("log") == earlier + later
  })
}

test "a rename frees the old id, whichever id sorts first" with scenarios {
  new_id = each("a", "z")
  with_store(() => {
    succeed("load -", each("", ballast()) + "m go")
    succeed("rename m {new_id}")
    if each(false, true) { succeed("merge") }
    expect output("preview", ada) == "ada\t{new_id}\n"
    expect run_command("remove m").exit_code == 1 and run_command("catch-up m").exit_code == 1

    succeed("save m php")
    expect output("preview", ada + bob) == "ada\t{new_id}\nbob\tm\n"
  })
}

test "a rename that's refused names the id, and changes nothing" with scenarios {
  with_store(() => {
    succeed("load -", ballast() + "a go\nb sql\ngone php")
    succeed("remove gone")
    before = store_files()
    for (operands, reason) in [
      ("gone c", "there's no search with the id gone"),
      ("c c", "there's no search with the id c"),
      ("a b", "there's already a search with the id b"),
      ("a a", "there's already a search with the id a"),
      ("c b", "there's no search with the id c, and there's already a search with the id b"),
    ] {
      expect run_command("rename {operands}")
        == CommandResult { exit_code: 1, stderr: "standing: {reason}\n" }
    }

    for operands in ["", "a", "a c d", "a 'c d'", "'c d' a", "a ''"] {
      expect run_command("rename {operands}").exit_code == 2
    }

    expect store_files() == before
  })
}

// Tries each way of finding the pairs of these people, who are on the board, with this search.
fn new_pairs(search_id: Str, people: Str) -> Text {
  if each(false, true) { succeed("merge") }
  output(each("record", "catch-up --all", "catch-up {search_id}"), people)
}

test "a renamed search isn't logged again with anyone whom it had under an earlier id"
    with scenarios {
  with_store(() => {
    succeed("load -", each("", ballast()) + "a go")
    var people = ""
    for number, (from, to) in [("a", "b"), ("b", "c"), ("c", "a"), ("a", "d")] {
      people += profile("p{number}", "go")
      expect output("record", people) == "{number + 1}\tp{number}\t{from}\n"
      succeed("rename {from} {to}")
    }

    succeed("rename d e")
    expect new_pairs("e", people) == ""
  })
}

test "a renamed search keeps its pairs when it's edited, or removed and saved again"
    with scenarios {
  with_store(() => {
    succeed("save a go")
    succeed("record", ada + bob)
    succeed("rename a b")
    if each(false, true) {
      succeed("remove b")
      succeed("merge")
    }

    succeed("save b 'go or php'")
    expect new_pairs("b", ada + bob) == "2\tbob\tb\n"
  })
}

test "a search that's saved under a freed id is another search, but no line comes twice"
    with scenarios {
  with_store(() => {
    succeed("save a go")
    expect output("record", ada) == "1\tada\ta\n"
    succeed("rename a b")
    succeed("save a 'go or php'")
    expect output("record", ada + bob) == "2\tbob\ta\n"

    // Each of the two has yet to hear of the other's person.
    succeed("save b 'go or php'")
    succeed("rename a c")
    expect new_pairs("b c", ada + bob) == "3\tada\tc\n4\tbob\tb\n"
  })
}

test "two searches that swap their ids keep their own pairs, and no line comes twice"
    with scenarios {
  with_store(() => {
    succeed("load -", "a go\nb php")
    expect output("record", ada + bob) == "1\tada\ta\n2\tbob\tb\n"
    for operands in ["a spare", "b a", "spare b"] { succeed("rename {operands}") }
    succeed("load -", "a go or php\nb go or php")
    expect output("catch-up --all") == ""

    succeed("rename a c")
    expect new_pairs("c", ada + bob) == "3\tada\tc\n"
  })
}

test "a run that stays open follows a rename, and repeats no pair" with scenarios {
  with_store(() => {
    succeed("load -", each("", ballast()) + "old go")
    process = start_open_record(ada, answer: "1\tada\told\n")

    succeed("rename old new")
    process.type_text(ada + profile("dee", "go"))
    process.close_input()
    expect process.wait_for_exit(1s) == 0 and process.stdout() == "1\tada\told\n2\tdee\tnew\n"
  })
}

test "whatever fails, a search has just one of its two ids, and keeps its pairs" with scenarios {
  with_store(() => {
    succeed("load -", each("", ballast()) + "a go")
    succeed("record", ada)
    exit_code = simulate(() => run_command("rename a b").exit_code)
    power_loss()
    fitting = output("preview", ada)
    expect fitting == "ada\tb\n" or (fitting == "ada\ta\n" and exit_code != 0)
    expect output("record", ada) == ""

    expect run_command("rename a b").exit_code == Int(fitting == "ada\tb\n")
    expect output("record", ada + profile("eve", "go")) == "2\teve\tb\n"
  })
}

test "a rename and a change to either of its ids act as if one ran after the other" with scenarios {
  other = each("rename a d", "rename b c", "rename c a", "save a zig", "save c zig", "remove a")
  with_store(() => {
    succeed("load -", "a go\nb sql")
    check_concurrent("rename a c", other, reads: ["list", "status"])
  })
}

test "however renames, record and catch-up take turns, a search hears of each person once"
    with scenarios {
  with_store(() => {
    succeed("record", ada)
    succeed("save a go")
    people = ada + profile("eve", "go")
    jobs = [["rename a b", "rename b c"], ["record", "record"], ["catch-up --all", "merge"]]
    _ = simulate(only: [], () => tasks.map(jobs, job => {
      for command in job { succeed(command, people) }
    }))

    expect second_column(output("log")) == ["ada", "eve"] and output("record", people) == ""
    expect output("list") == "c\tgo\tskill:go\n"
  })
}

test "a search that an earlier version saved keeps its text and its meaning when it's renamed"
    with scenarios {
  files = each(saved_store[..], saved_spaces[..], saved_slips[..], saved_invisible[..])
  people = ada
    + bob
    + profile("a", "rust -php R&D")
    + profile("b", "rust,go ‘php’ and")
    + `{"id":"c","skills":["big data","machine learning","café","","\u1fb4"]}`
  with_machine(() => {
    unpack(files)
    listed = output("list")
    fitting = second_column(output("preview", people))
    for line in listed.lines() {
      id = line.cut('\t').0
      if not id.starts_with("ballast") { succeed("rename {id} {id}!") }
    }

    expect second_column(output("list")) == second_column(listed)
    expect second_column(output("preview", people)) == fitting.map(id => "{id}!")
  })
}

test "an old store's pairs aren't logged again after a rename" with scenarios {
  with_machine(() => {
    unpack(saved_store)
    for id in ["both", "no-php", "paid", "web"] { succeed("rename {id} new-{id}") }
    expect output("record", ada + bob) == "" and new_pairs("new-paid", ada + bob) == ""
    expect output("record", profile("eve", "php sql")) == "9\teve\tnew-web\n"
  })
}
