// A sealed table: a file of values in the order of their keys, which is written once.
//
// It has small blocks of entries, and then a directory with the first key of each. A lookup reads
// one block, so its cost hardly depends on the size of the table.
import bytes { Anywhere, Bytes }
import io
import ./extents { Extent }

const usual_block_bytes = 2048

data Entry { key: Text, value: List<u8> }
data Block is Bytes { entries: List<Entry> = [] }

// An entry's position counts the entries before it in the whole table.
data BlockStart { key: Text, position: Size, extent: Extent }
data Directory is Bytes { blocks: List<BlockStart> = [] }

// What it takes to open a table.
pub data Seal { directory: Extent, entry_count: Size }

pub type Writer {
  block_bytes: Size,
  contents: List<u8> = [],
  directory: Directory = Directory {},
  block: Block = Block {},
  bytes_in_block: Size = 0,
  last_key: Text? = none,
  entry_count: Size = 0,
}

pub fn Writer.new(block_bytes: Size = usual_block_bytes) -> Writer { Writer { block_bytes } }

// Keys have to be added in rising order.
pub fn Writer.add<T: Bytes<Anywhere>>(edit self, key: Str, value: T) {
  if @last_key is some(last) and key <= last { panic("a table's keys are out of order") }

  entry = Entry { key, value: bytes.encode(value) }
  size = key.size + entry.value.size

  // A large entry gets its own block, so that looking up its neighbors doesn't read it.
  if @bytes_in_block + size > @block_bytes { @end_block() }
  @block.entries.push(entry)
  @bytes_in_block += size
  @last_key = key
  @entry_count += 1
}

fn Writer.end_block(edit self) {
  first = @block.entries.first() else return
  @directory.blocks.push(BlockStart {
    key: first.key,
    position: @entry_count - @block.entries.size,
    extent: extents.append(edit @contents, @block),
  })

  @block.entries.clear()
  @bytes_in_block = 0
}

// The file is durable when this returns.
pub fn Writer.seal(edit self, path: Path) -> Seal {
  @end_block()
  directory = extents.append(edit @contents, @directory)
  io.save(path, @contents)
  Seal { directory, entry_count: @entry_count }
}

// It keeps the block that it read last, so reading in order takes each block once.
pub unique type Table {
  file: io.File,
  blocks: List<BlockStart>,
  pub readonly entry_count: Size,
  block: Block = Block {},
  block_position: Size = 0,
}

pub fn open(path: Path, seal: Seal) -> Table {
  file = io.open(path)
  directory = extents.read<Directory>(file, seal.directory)
  Table { file, blocks: directory.blocks, entry_count: seal.entry_count }
}

pub fn Table.get<T: Bytes<Anywhere> + Owned>(edit self, key: Str) -> T? {
  @value_at<T>(try @find(key))
}

// Returns the key's position.
pub fn Table.find(edit self, key: Str) -> Size? {
  position = @count_before(key)
  if position < @entry_count and @key_at(position) == key { position } else { none }
}

// Returns how many keys are less than this one.
pub fn Table.count_before(edit self, key: Str) -> Size {
  next_block = @blocks.partition_point(start => start.key <= key)
  if next_block == 0 { return 0 }

  _ = @load(@blocks[next_block - 1].position)
  @block_position + @block.entries.partition_point(entry => entry.key < key)
}

pub fn Table.key_at(edit self, position: Size) -> Text {
  index = @load(position)
  @block.entries[index].key
}

pub fn Table.value_at<T: Bytes<Anywhere> + Owned>(edit self, position: Size) -> T {
  index = @load(position)
  bytes.try_decode<T>(@block.entries[index].value) else fail @damaged()
}

pub spec fn Table.name(self) -> Str { @file.name }

pub fn Table.damaged(self) -> extents.Damaged { extents.damaged(@file) }

// Reads the block that has this position, and returns the entry's index in it.
fn Table.load(edit self, position: Size) -> Size {
  require position < @entry_count

  if not (@block_position <= position < @block_position + @block.entries.size) {
    start = @blocks[@blocks.partition_point(each => each.position <= position) - 1]
    @block = extents.read<Block>(@file, start.extent)
    @block_position = start.position
  }

  position - @block_position
}

// Visits each key that has this prefix in any of the tables, in order and without the prefix. Its
// values come in the order of their tables.
pub fn each_merged<T: Bytes<Anywhere> + Owned, E>(
  edit tables: [Table],
  prefix: Str,
  visit: fn(Str, List<T>) fails E,
) fails E | io.Error | extents.Damaged {
  var positions = List<Size>(), heads = List<Text?>()
  for index, edit table in tables {
    positions.push(table.count_before(prefix))
    heads.push(table.key_with_prefix(positions[index], prefix))
  }

  while heads.filter_map(head => head).min() is some(least) {
    var values = List<T>()
    for index, edit table in tables {
      if heads[index] != least { continue }
      values.push(table.value_at<T>(positions[index]))
      positions[index] += 1
      heads[index] = table.key_with_prefix(positions[index], prefix)
    }

    visit(least, values)
  }
}

fn Table.key_with_prefix(edit self, position: Size, prefix: Str) -> Text? {
  if position == @entry_count { return none }

  key = @key_at(position)
  try key.strip_prefix(prefix)
}
