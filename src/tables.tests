import system { FakeDisk }
import ./disk_use { bytes_read }

with Fs, Disk, FileInfo, FileControl = FakeDisk.new()

data Number { value: Int }
Number is Bytes

type Letter = a | b | c | d | e | f | g | h

// The blocks are tiny, so that a few entries fill several.
fn write(path: Path, numbers: Map<Text, Int>) -> Seal {
  var writer = Writer(block_bytes: 24)
  for key in numbers.keys().sorted() { writer.add(key, Number { value: numbers[key] }) }
  writer.seal(path, number: 1)
}

fn merged(edit tables: [Table], prefix: Str, from: Str = "") -> List<(Text, List<Int>)> {
  var seen = List<(Text, List<Int>)>()
  each_merged<Number>(edit tables, prefix, (key, numbers) => {
    seen.push((key, numbers.map(number => number.value)))
  }, from)

  seen
}

test "a table has just what was written" (numbers: Map<Text, Int>, others: List<Text>) {
  var table = open("t", write("t", numbers))
  for key in numbers.keys() + others {
    expect table.get<Number>(key)?.value == numbers.get(key)
    expect table.count_before(key) == numbers.count((each, _) => each < key)
  }
}

test "merging visits each key with the prefix once, with its values in order" {
  older = Map<Text, Int>.of_pairs([("a:x", 1), ("b:x", 2), ("b:z", 3), ("c:x", 4)])
  newer = Map<Text, Int>.of_pairs([("b:y", 5), ("b:z", 6)])
  var tables: List<Table> = [
    open("1", write("1", older)),
    open("2", write("2", Map())),
    open("3", write("3", newer)),
  ]
  expect merged(edit tables, "b:") == [("x", [2]), ("y", [5]), ("z", [3, 6])]
  expect merged(edit tables, "b:", from: each("xx", "y")) == [("y", [5]), ("z", [3, 6])]
  expect merged(edit tables, "b:", from: "zz") == []
}

test "of several tables' values for a key, the newest counts" (history: List<Map<Letter, Int>>) {
  var tables = List<Table>(), latest = Map<Text, Int>()
  for index, numbers in history {
    path: Path = "t{index}"
    by_key = Map<Text, Int>.of(numbers.keys(), letter => (letter.name, numbers[letter]))
    tables.push(open(path, write(path, by_key)))
    for key, number in by_key { latest[key] = number }
  }

  for letter in Letter.all {
    expect get_newest<Number>(edit tables, letter.name)?.value == latest.get(letter.name)
  }

  var visited = List<(Text, Int)>()
  each_newest<Number>(edit tables, "", (key, number) => visited.push((key, number.value)))
  expect visited == latest.keys().sorted().map(key => (key, latest[key]))
}

fn read_all(path: Path, seal: Seal) -> List<(Text, List<Int>)> {
  var tables: List<Table> = [open(path, seal)]
  merged(edit tables, "")
}

test "a change to any byte, or a cut at any byte, is noticed" {
  seal = write("t", Map.of(["a", "b", "c", "d", "e", "f"], key => (key, 7)))
  sound = io.read("t")
  for at in 0..sound.size {
    var changed = copy sound
    changed[at] ^= 1
    io.save("t", changed)
    expect read_all("t", seal) fails extents.Damaged { .. }

    io.save("t", sound[..at])
    expect read_all("t", seal) fails extents.Damaged { .. }
  }
}

test "another table of the same shape is noticed" {
  seal = write("t", Map.of_pairs([("a", 1)]))
  _ = write("t", Map.of_pairs([("a", 2)]))
  expect read_all("t", seal) fails extents.Damaged { .. }
}

test "a table is known by its label, and without that by a block or by its directory" (
  numbers: Map<Text, Int>,
  text: Text,
) {
  seal = write("t", numbers)
  sound = io.read("t")
  expect sound.size == seal.file_size()
  expect origin_of("t", 1) == :original and origin_of("t", 2) == :other

  for part in [sound[..seal.directory.at], sound[seal.directory.at..seal.directory.end()]] {
    io.save("t", part)
    expect origin_of("t", 1) == if numbers.is_empty() { :other } else { :unknown }
  }

  io.save("t", text)
  expect origin_of("t", 1) == :other
}

fn trace_of(fields: [Text]) -> List<u8> {
  var trace: List<u8> = [u8(fields.size)]
  for number in fields.map(field => bytes.number_of_name(field)).sorted() { trace.put_le16(number) }
  trace
}

expect traces == [trace_of(["key", "value"]), trace_of(["key", "position", "extent"])]

data Padding { bytes: List<u8> }
Padding is Bytes

// A small block is far less than 200 bytes, and so is a small value.
test "a lookup reads little but the value that it's asked for" (is_large: Map<Letter, Bool>) {
  var writer = Writer(block_bytes: 24)
  for letter in Letter.all {
    size = if (is_large.get(letter) else continue) { 1000 } else { 1 }
    writer.add(letter.name, Padding { bytes: List.filled(size, u8(0)) })
  }

  seal = writer.seal("t", number: 1)
  for letter in Letter.all {
    var table = open("t", seal)
    before = bytes_read()
    expect (table.find(letter.name) is not none) == is_large.has(letter)
    expect table.get<Padding>(letter.name + "-absent") is none
    expect bytes_read() - before < 200

    found = table.get<Padding>(letter.name)?.bytes else []
    expect found.size <= bytes_read() - before < found.size + 200
  }
}
