// Values in a file, each read through a checksum.
import bytes { Anywhere, Bytes }
import crc
import io

pub data Damaged { file: Text }

pub Damaged is Shown {
  fn text(self) -> LogLine { "{@file} is damaged" }
}

// Says where a value is, and what it should be. Whatever refers to a value keeps its checksum, so
// even a sound file is refused if it has been put in another's place.
pub data Extent { at: Size, size: Size, checksum: u32 }

pub fn Extent.end(self) -> Int { @at + @size }

pub fn append<T: Bytes<Anywhere>>(edit contents: List<u8>, value: T) -> Extent {
  encoded = bytes.encode(value)
  extent = Extent { at: contents.size, size: encoded.size, checksum: crc.crc32c(0, encoded) }
  contents.extend(encoded)
  extent
}

pub fn read<T: Bytes<Anywhere> + Owned>(file: io.File, extent: Extent) -> T {
  encoded = file.read_exact(extent.at, extent.size) else fail damaged(file)
  if crc.crc32c(0, encoded) != extent.checksum { fail damaged(file) }

  bytes.try_decode<T>(encoded) else fail damaged(file)
}

pub fn damaged(file: io.File) -> Damaged { Damaged { file: file.name } }
