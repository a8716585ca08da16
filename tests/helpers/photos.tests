// Devices for tests to damage: one with 400 small files, and one with just "a" and "b".

import random
import xxh
import ../../device { Device }
import ../../simulated { SimulatedDevice }
import ../../spacelog { FileSystem, Options }
import ./checks { Files }

pub fn blank_disk() -> SimulatedDevice { SimulatedDevice.new(4000, block_size: 512) }

pub fn photo(number: Int) -> List<u8> {
  var rng = random.new(number)
  rng.bytes(100)
}

// Formats the device, writes 600 files, and deletes every third.
pub fn store_photos(log_copies: Int = 2) -> FileSystem {
  var files = FileSystem.format(Options { region_blocks: 1000, log_copies }, 1)
  for number in 0..600 {
    files.write("p{number}", photo(number))
    if number % 10 == 9 { files.commit() }
  }

  for number in 0..600 by 3 { files.delete("p{number}") }
  files.commit()
  files
}

pub fn photos_left() -> Files {
  var left = Files()
  for number in 0..600 {
    if number % 3 > 0 { left["p{number}"] = photo(number) }
  }

  left
}

// Those files' device, after a power cut.
pub fn disk_with_photos(log_copies: Int = 2) -> SimulatedDevice {
  var disk = blank_disk()
  _ = with Device = edit disk { store_photos(log_copies) }
  disk.cut_power(0)
  disk
}

// Bytes that differ from one name to another, and have no zeros among them.
pub fn picture(name: Str, size: Size) -> List<u8> {
  var rng = random.new(u32.wrap(xxh.xxh64(name)))
  rng.bytes(size).map(byte => max(byte, 1))
}

// A test that leaves out `log_copies` runs with one copy of the logs, and again with two.
pub fn store_a_and_b(log_copies: Int? = none) -> FileSystem {
  options = Options { region_blocks: 1000, log_copies: log_copies else each(1, 2) }
  var files = FileSystem.format(options, 1)
  files.write("a", picture("a", 1300))
  files.write("b", picture("b", 100))
  files.commit()
  files
}
