// Values in a file, each read through a checksum.
import bytes { Anywhere, Bytes }
import crc
import io

pub data Damaged { file: Text }

pub Damaged is Shown {
  fn text(self) -> LogLine { "{@file} is damaged" }
}

// Says where a value is, and what it should be. Whatever refers to a value keeps its checksum, so
// even a sound file is refused if it has been put in another's place.
pub data Extent { at: Size, size: Size, checksum: u32 }

pub fn Extent.end(self) -> Int { @at + @size }

pub fn append<T: Bytes<Anywhere>>(edit contents: List<u8>, value: T) -> Extent {
  encoded = bytes.encode(value)
  extent = Extent { at: contents.size, size: encoded.size, checksum: crc.crc32c(0, encoded) }
  contents.extend(encoded)
  extent
}

pub fn read<T: Bytes<Anywhere> + Owned>(file: io.File, extent: Extent) -> T {
  // Nothing is returned from bytes that are cut short, or don't have the expected checksum.
  claim if succeeds {
    any io.File.read_exact(_, at, size) returned some(encoded) {
      at == extent.at and size == extent.size and crc.crc32c(0, encoded) == extent.checksum
    }
  }

  encoded = file.read_exact(extent.at, extent.size) else fail damaged(file)
  if crc.crc32c(0, encoded) != extent.checksum { fail damaged(file) }

  bytes.try_decode<T>(encoded) else fail damaged(file)
}

// A frame is a value that comes after its own size and checksum, for a reader that has no Extent.
const frame_header_size = 12

pub fn append_frame<T: Bytes<Anywhere>>(edit contents: List<u8>, value: T) {
  encoded = bytes.encode(value)
  contents.put_le64(u64(encoded.size))
  contents.put_le32(crc.crc32c(0, encoded))
  contents.extend(encoded)
}

// Finds the value in the frame that starts at `at`, which mustn't run past `end`.
pub fn frame_at(file: io.File, at: Size, end: Size) -> Extent {
  header = file.read_exact(at, frame_header_size) else fail damaged(file)
  (some(size), some(checksum)) = (header.le64(0), header.le32(8)) else panic("the header is whole")
  if i128(size) > end - at - frame_header_size { fail damaged(file) }

  Extent { at: at + frame_header_size, size: Size(size), checksum }
}

pub fn damaged(file: io.File) -> Damaged { Damaged { file: file.name } }
