// The profiles, searches and stores that the tests of several subjects start from.
import server/scenarios { write_file }
import /src/main { output, succeed, with_store }

pub const ada = `{"id":"ada","skills":["Go","Rust"],"salary":120000}` + "\n"
pub const bob = `{"id":"bob","skills":["php","sql"]}` + "\n"
pub const cy = `{"id":"cy","skills":[]}` + "\n"

// Returns a line for `record`. The skills are separated by spaces.
pub fn profile(id: Str, skills: Str) -> Text {
  "\{\"id\":\"{id}\",\"skills\":[{skills.words().map(skill => "\"{skill}\"").join(",")}]}\n"
}

pub const some_searches = """
  either go or rust
  no-php not php
  paid rust and salary 100000..120000
  web php and sql
  """

// The log once Ada and Bob have been matched against those.
pub const first_matches = "1\tada\teither\n2\tada\tno-php\n3\tada\tpaid\n4\tbob\tweb\n"

pub const find_everyone = "find 'go or not go'"

// These match nobody. They make a segment so large that small ones aren't merged into it.
pub fn ballast() -> Text { List.filled_by(30, i => "ballast-{i} cobol\n").join("") }

// Leaves two ledgers. In all, 4 profiles have go, 5 sql and 6 rust, but the older ledger has
// fewest with sql, and the newer fewest with rust.
pub fn record_two_ledgers() {
  older = ["go rust", "go rust", "rust", "rust", "rust sql"] + List.filled(30, "")
  succeed("record", List.filled_by(older.size, i => profile("old-{i}", older[i])).join(""))
  newer = ["go sql", "go sql", "sql", "sql rust"]
  succeed("record", List.filled_by(newer.size, i => profile("new-{i}", newer[i])).join(""))
  expect output("status").contains("ledgers: 2\n")
}

// Each of these people has so many skills as to fill a batch of the board.
pub fn record_large_profiles(ids: [Text]) {
  skills = List.filled_by(4096, i => "x{i}").join(" ")
  succeed("record", ids.map(id => profile(id, "go {skills}")).join(""))
}

// A use of each command that opens a store. One that `can_repeat` succeeds every time in a busy
// store, whatever the others have done to it.
pub table AnyCommand | arguments: Str      | can_repeat: Bool {
  init               | "init"              | true
  save               | "save web go"       | true
  remove             | "remove paid"       | false
  rename             | "rename no-php any" | false
  list               | "list"              | true
  record             | "record profiles"   | true
  preview            | "preview profiles"  | true
  find               | "find 'not php'"    | true
  catch_up_all       | "catch-up --all"    | true
  catch_up           | "catch-up paid web" | false
  withdraw           | "withdraw cy"       | false
  log                | "log"               | true
  merge              | "merge"             | true
  status             | "status"            | true
}

pub type RepeatableCommand = AnyCommand where it.can_repeat

// A store in which each of those has something to do.
pub fn with_busy_store(scene: fn()) {
  with_store(() => {
    succeed("load -", some_searches)
    succeed("record", cy)
    write_file("profiles", ada)
    scene()
  })
}
