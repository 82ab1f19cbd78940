import system { FakeDisk }

with Fs, Disk, FileInfo, FileControl = FakeDisk.new()

// Some of these ids begin with others.
table Person | id: Str {
  capital    | "B"
  short      | "a"
  next       | "a!"
  longer     | "aa"
  last       | "z"
  accented   | "é"
}

data Wants { skills: Set<Text>, salary: Salary? }

fn as_profile(person: Person, wants: Wants) -> Profile {
  Profile { id: Id(person.id), skills: wants.skills, salary: wants.salary }
}

// None stands for a withdrawal.
fn write_ledger(number: Size, changes: Map<Person, Wants?>) -> Table {
  var writer = tables.Writer(block_bytes: 24)
  for person in Person.all {
    change = changes.get(person) else continue
    add_row(edit writer, Id(person.id), change.map(wants => as_profile(person, wants)))
  }

  path: Path = "ledger-{number}"
  tables.open(path, writer.seal(path, number: 1))
}

fn latest(history: [Map<Person, Wants?>], person: Person) -> Profile? {
  changes = try history.last_where(each => each.has(person))
  as_profile(person, try changes[person])
}

test "every way of reading the board gives each person's latest profile, once" (
  history: List<Map<Person, Wants?>>,
  batch_size: u8,
) {
  var ledgers = List.filled_by(history.size, i => write_ledger(i, history[i]))
  expected = Person.all.filter_map(person => latest(history, person))
  for person in Person.all {
    expect look_up(edit ledgers, Id(person.id)) == latest(history, person)
  }

  var visited = List<Profile>()
  each_profile(edit ledgers, profile => visited.push(profile))
  expect visited == expected

  for max_size in [1, 2, Int(batch_size)] {
    var batched = List<Profile>(), rest: Text? = ""
    while rest is some(from) {
      batch = read_batch(edit ledgers, from, Size(max_size))
      expect batch.profiles.size <= max(max_size, 1)
      batched.extend(batch.profiles)
      rest = batch.rest
    }

    expect batched == expected
  }
}
