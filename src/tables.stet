// A sealed table: a file of values in the order of their keys, which is written once.
//
// It has small blocks of entries, and then a directory with the first key of each. A lookup reads
// one block, so its cost hardly depends on the size of the table. Last comes a *label*, with the
// number that it was sealed under, which tells a store's own file from someone's copy of it.
part proofs/tables

import bytes { Anywhere, Bytes }
import io
import ./extents { Extent }

const usual_block_bytes = 2048

data Entry { key: Text, value: List<u8> }
data Block is Bytes { entries: List<Entry> = [] }

// An entry's position counts the entries before it in the whole table.
data BlockStart { key: Text, position: Size, extent: Extent }
data Directory is Bytes { blocks: List<BlockStart> = [] }

// The number has a fixed width, so that the label can be found from the end of the file.
data Label is Bytes { number: [u8; 8] }

const label_size = label(0).size

fn label(number: Size) -> List<u8> {
  var frame = List<u8>()
  extents.append_frame(edit frame, Label { number: u64(number).le_bytes() })
  frame
}

fn read_label(file: io.File, at: Size) -> Label {
  extents.read<Label>(file, extents.frame_at(file, at, at + label_size))
}

// What it takes to open a table. Earlier versions wrote no label.
pub data Seal { directory: Extent, entry_count: Size, has_label: Bool = false }

pub fn Seal.file_size(self) -> Size {
  @directory.end() + if @has_label { label_size } else { 0 }
}

pub type Writer {
  block_bytes: Size,
  contents: List<u8> = [],
  directory: Directory = Directory {},
  block: Block = Block {},
  bytes_in_block: Size = 0,
  last_key: Text? = none,
  entry_count: Size = 0,
}

pub fn Writer.new(block_bytes: Size = usual_block_bytes) -> Writer { Writer { block_bytes } }

// Keys have to be added in rising order.
pub fn Writer.add<T: Bytes<Anywhere>>(edit self, key: Str, value: T) {
  if @last_key is some(last) and key <= last { panic("a table's keys are out of order") }

  entry = Entry { key, value: bytes.encode(value) }
  size = key.size + entry.value.size

  // A large entry gets its own block, so that looking up its neighbors doesn't read it.
  if @bytes_in_block + size > @block_bytes { @end_block() }
  @block.entries.push(entry)
  @bytes_in_block += size
  @last_key = key
  @entry_count += 1
}

fn Writer.end_block(edit self) {
  first = @block.entries.first() else return
  @directory.blocks.push(BlockStart {
    key: first.key,
    position: @entry_count - @block.entries.size,
    extent: extents.append(edit @contents, @block),
  })

  @block.entries.clear()
  @bytes_in_block = 0
}

// The file is durable when this returns.
pub fn Writer.seal(edit self, path: Path, number: Size) -> Seal {
  claim if succeeds { io.save(durable: true) returned _ }

  @end_block()
  directory = extents.append(edit @contents, @directory)
  @contents.extend(label(number))
  io.save(path, @contents)
  Seal { directory, entry_count: @entry_count, has_label: true }
}

// What a file that no manifest names turns out to be.
pub type Origin =
  | original  // It's the table that was sealed under the number in its name.
  | unknown   // It has parts of a table, but no sound label.
  | other     // It's no table, or a copy of one that has another number.

// These tell a table that has no sound label from a file that's no table. std/bytes starts a list
// of records with the number of their fields and a two-byte hash of each field's name. So the first
// is in every block, and the second in the directory. Neither can be part of a UTF-8 text.
//
// Adding, dropping or renaming a field of Entry or BlockStart changes those bytes. Then add the new
// ones, and keep these for the tables that are already written.
const traces: List<List<u8>> = [
  [0x02, 0x94, 0x91, 0x79, 0xa0],              // Entry: value, key
  [0x03, 0x79, 0xa0, 0x45, 0xdd, 0x64, 0xfa],  // BlockStart: key, position, extent
]

pub fn origin_of(path: Path, number: Size) -> Origin {
  if io.stat_no_follow(path)?.kind != :file { return :other }

  file = io.open(path)
  if last_label(file) is some(found) {
    return if found.number == u64(number).le_bytes() { :original } else { :other }
  }

  var origin = Origin.other
  file.read_with(chunk => if traces.any(each => chunk.contains(each)) { origin = :unknown })
  origin
}

fn last_label(file: io.File) -> Label? {
  read_label(file, try Size.of(file.size() - label_size)) catch extents.Damaged(_) { none }
}

// It keeps the block that it read last, so reading in order takes each block once.
pub unique type Table {
  file: io.File,
  blocks: List<BlockStart>,
  pub readonly entry_count: Size,
  block: Block = Block {},
  block_position: Size = 0,
}

pub fn open(path: Path, seal: Seal) -> Table {
  file = io.open(path)
  directory = extents.read<Directory>(file, seal.directory)
  if seal.has_label { _ = read_label(file, seal.directory.end()) }
  Table { file, blocks: directory.blocks, entry_count: seal.entry_count }
}

pub fn Table.get<T: Bytes<Anywhere> + Owned>(edit self, key: Str) -> T? {
  @value_at<T>(try @find(key))
}

// Returns the key's position.
pub fn Table.find(edit self, key: Str) -> Size? {
  (position, is_there) = @locate(key)
  if is_there { position } else { none }
}

// Returns how many keys are less than this one.
pub fn Table.count_before(edit self, key: Str) -> Size { @locate(key).0 }

// Returns the position that the key has or would have, and whether it's there.
fn Table.locate(edit self, key: Str) -> (Size, Bool) {
  next_block = @blocks.partition_point(start => start.key <= key)
  if next_block == 0 { return (0, false) }

  // A block with one entry may be large, and the directory has its only key.
  start = @blocks[next_block - 1].position
  end = @blocks.get(next_block)?.position else @entry_count
  if @blocks[next_block - 1].key == key { return (start, true) }
  if end == start + 1 { return (end, false) }

  _ = @load(start)
  index = @block.entries.partition_point(entry => entry.key < key)
  (start + index, @block.entries.get(index) is some(entry) and entry.key == key)
}

pub fn Table.key_at(edit self, position: Size) -> Text {
  index = @load(position)
  @block.entries[index].key
}

pub fn Table.value_at<T: Bytes<Anywhere> + Owned>(edit self, position: Size) -> T {
  index = @load(position)
  bytes.try_decode<T>(@block.entries[index].value) else fail @damaged()
}

pub spec fn Table.name(self) -> Str { @file.name }

pub fn Table.damaged(self) -> extents.Damaged { extents.damaged(@file) }

// Reads the block that has this position, and returns the entry's index in it.
fn Table.load(edit self, position: Size) -> Size {
  require position < @entry_count

  if not (@block_position <= position < @block_position + @block.entries.size) {
    start = @blocks[@blocks.partition_point(each => each.position <= position) - 1]
    @block = extents.read<Block>(@file, start.extent)
    @block_position = start.position
  }

  position - @block_position
}

// Where several tables have a key, the newest one's value counts. The oldest table comes first.
pub fn get_newest<T: Bytes<Anywhere> + Owned>(edit tables: [Table], key: Str) -> T? {
  for edit table in reverse tables {
    if table.get<T>(key) is some(value) { return value }
  }

  none
}

// Visits the keys that `each_merged` does, each with the value that `get_newest` would give.
pub fn each_newest<T: Bytes<Anywhere> + Owned, E>(
  edit tables: [Table],
  prefix: Str,
  visit: fn(Str, T) fails E,
  from: Str = "",
) {
  each_merged<T>(edit tables, prefix, (key, values) => visit(key, values[values.size - 1]), from)
}

// What a table has under one prefix, or from some key under it: its keys from position `start` on,
// and their values.
pub spec data Section<T> { name: Text, start: Int, keys: List<Text>, values: List<T> }

pub spec fn holds<T: Bytes<Anywhere> + Owned>(
  tables: [Table],
  prefix: Str,
  sections: [Section<T>],
) -> Bool {
  holds_from(tables, prefix, "", sections)
}

// Whether these are sorted sections of these tables, and each read so far has agreed with them.
pub spec fn holds_from<T: Bytes<Anywhere> + Owned>(
  tables: [Table],
  prefix: Str,
  from: Str,
  sections: [Section<T>],
) -> Bool {
  sections.size == tables.size and every i, section in sections {
    section.name == tables[i].name() and is_in_order(section) and reads_agree(prefix, from, section)
  }
}

spec fn is_in_order<T>(section: Section<T>) -> Bool {
  section.values.size == section.keys.size and section.keys.strictly_sorted((a, b) => a < b)
}

spec fn reads_agree<T: Bytes<Anywhere> + Owned>(
  prefix: Str,
  from: Str,
  section: Section<T>,
) -> Bool {
  (every Table.count_before(table, key) returned count {
    if table.name() == section.name and key == prefix + from { count == section.start }
  })
    and (every Table.key_with_prefix(table, position, asked) returned key {
      if table.name() == section.name
          and asked == prefix
          and 0 <= position - section.start <= section.keys.size {
        key == section.keys.get(position - section.start)
      }
    })
    and (every Table.value_at<T>(table, position) returned value {
      if table.name() == section.name and 0 <= position - section.start < section.values.size {
        identical(value, section.values[position - section.start])
      }
    })
}

// The key's value in each section that has it, in order.
pub spec fn values_of<T>(sections: [Section<T>], key: Str) -> [T] {
  claim every section in sections {
    if is_in_order(section) {
      every at, own in section.keys {
        if own == key {
          any value in result { identical(value, section.values[at]) }
        }
      }
    }
  }

  last = sections.last() else return []
  earlier = values_of(sections[..sections.size - 1], key)
  if last.keys.find(key) is some(at) and at < last.values.size {
    earlier + [last.values[at]]
  } else {
    earlier
  }
}

pub spec fn was_visited<T>(sections: [Section<T>], key: Str) -> Bool {
  any visit_key<T>(visited, values, _) returned _ {
    visited == key and identical(values, values_of(sections, key))
  }
}

pub spec fn visited_only_as_held<T>(sections: [Section<T>]) -> Bool {
  every visit_key<T>(key, values, _) returned _ { identical(values, values_of(sections, key)) }
}

// Visits each key that has this prefix in any of the tables, in order and without the prefix. Its
// values come in the order of their tables. Keys that are less than `from` are passed over.
pub fn each_merged<T: Bytes<Anywhere> + Owned, E>(
  edit tables: [Table],
  prefix: Str,
  visit: fn(Str, List<T>) fails E,
  from: Str = "",
) fails E | io.Error | extents.Damaged {
  // Whatever the tables hold, no key is missed, and each comes with just the values that it has.
  claim every sections: List<Section<T>> {
    if succeeds and holds_from(old tables, prefix, from, sections) {
      every section in sections {
        every key in section.keys { was_visited(sections, key) }
      }
    }
  } except [visit]

  claim every sections: List<Section<T>> {
    if succeeds and holds_from(old tables, prefix, from, sections) {
      visited_only_as_held(sections)
    }
  } except [visit]

  var cursors = first_cursors<T>(edit tables, prefix, from)
  while least_key(cursors) is some(least) {
    invariant cursors.size == tables.size and same_names(tables, old tables)
    invariant every sections: List<Section<T>> {
      if holds_from(old tables, prefix, from, sections) {
        are_in_step(cursors, sections)
          and have_visited(cursors, sections)
          and visited_only_as_held(sections)
      }
    }

    values = take_values<T>(edit tables, prefix, edit cursors, least)
    visit_key(least, values, visit)
  }
}

// A merge's place in a table. It has no key once it's past those with the prefix.
data Cursor { position: Size, key: Text? }

fn first_cursors<T: Bytes<Anywhere> + Owned>(
  edit tables: [Table],
  prefix: Str,
  from: Str,
) -> List<Cursor> {
  claim same_names(tables, old tables)
  claim if succeeds { result.size == tables.size }
  claim every sections: List<Section<T>> {
    if succeeds and holds_from(old tables, prefix, from, sections) {
      every i, section in sections {
        points_into(result[i], section) and result[i].position == section.start
      }
    }
  }

  var cursors = List<Cursor>()
  for index, edit table in tables {
    invariant cursors.size == index and same_names(tables, old tables)
    invariant every sections: List<Section<T>> {
      if holds_from(old tables, prefix, from, sections) {
        every i in 0..index {
          points_into(cursors[i], sections[i]) and cursors[i].position == sections[i].start
        }
      }
    }

    position = table.count_before(prefix + from)
    cursors.push(Cursor { position, key: table.key_with_prefix(position, prefix) })
  }

  cursors
}

fn least_key(cursors: [Cursor]) -> Text? {
  claim result is none or any cursor in cursors { cursor.key == result }
  claim every cursor in cursors {
    if cursor.key is some(key) { result is some(least) and least <= key }
  }

  cursors.filter_map(cursor => cursor.key).min()
}

// Reads the value at each cursor that has this key, and moves those cursors on.
fn take_values<T: Bytes<Anywhere> + Owned>(
  edit tables: [Table],
  prefix: Str,
  edit cursors: [Cursor],
  key: Str,
) -> List<T> {
  require cursors.size == tables.size
  claim same_names(tables, old tables)
  claim every sections: List<Section<T>> {
    if succeeds and holds(old tables, prefix, sections) and is_next(old cursors, sections, key) {
      identical(result, values_of(sections, key))
        and every i, section in sections { has_moved((old cursors)[i], cursors[i], section, key) }
    }
  }

  var values = List<T>()
  for index, edit table in tables {
    invariant same_names(tables, old tables)
    invariant every i in index..cursors.size { cursors[i] == (old cursors)[i] }
    invariant every sections: List<Section<T>> {
      if holds(old tables, prefix, sections) and is_next(old cursors, sections, key) {
        identical(values, values_of(sections[..index], key))
          and every i in 0..index { has_moved((old cursors)[i], cursors[i], sections[i], key) }
      }
    }

    if cursors[index].key != key { continue }
    position = cursors[index].position
    values.push(table.value_at<T>(position))
    cursors[index] = Cursor {
      position: position + 1,
      key: table.key_with_prefix(position + 1, prefix),
    }
  }

  values
}

// A claim can ask about this function's calls, and not about a parameter's.
fn visit_key<T, E>(key: Str, values: List<T>, visit: fn(Str, List<T>) fails E) {
  visit(key, values)
}

pub fn Table.key_with_prefix(edit self, position: Size, prefix: Str) -> Text? {
  if position == @entry_count { return none }

  key = @key_at(position)
  try key.strip_prefix(prefix)
}
