// Devices for tests to damage: one with 400 small files, and one with just "a" and "b".

import random
import ../device { Device }
import ../disk/blocks { Place }
import ../disk/log { Log }
import ../simulated { SimulatedDevice }
import ../spacelog { FileSystem, Options }
import ../volume/volume { Volume }
import ./checks { Files }

pub fn blank_disk() -> SimulatedDevice { SimulatedDevice.new(4000, block_size: 512) }

pub fn photo(number: Int) -> List<u8> {
  var rng = random.new(number)
  rng.bytes(100)
}

// Formats the device, writes 600 files, and deletes every third.
pub fn store_photos(log_copies: Int = 2) -> FileSystem {
  var files = FileSystem.format(Options { region_blocks: 1000, log_copies }, 1)
  for number in 0..600 {
    files.write("p{number}", photo(number))
    if number % 10 == 9 { files.commit() }
  }

  for number in 0..600 by 3 { files.delete("p{number}") }
  files.commit()
  files
}

pub fn photos_left() -> Files {
  var left = Files()
  for number in 0..600 {
    if number % 3 > 0 { left["p{number}"] = photo(number) }
  }

  left
}

// Those files' device, after a power cut.
pub fn disk_with_photos(log_copies: Int = 2) -> SimulatedDevice {
  var disk = blank_disk()
  _ = with Device = edit disk { store_photos(log_copies) }
  disk.cut_power(0)
  disk
}

// Bytes that differ from one name to another, and have no zeros among them.
pub fn picture(name: Str, size: Size) -> List<u8> {
  var rng = random.new(name.bytes.sum(byte => Int(byte)))
  rng.bytes(size).map(byte => max(byte, 1))
}

// A test that leaves out `log_copies` runs with one copy of the logs, and again with two.
pub fn store_a_and_b(log_copies: Int? = none) -> FileSystem {
  options = Options { region_blocks: 1000, log_copies: log_copies else each(1, 2) }
  var files = FileSystem.format(options, 1)
  files.write("a", picture("a", 1300))
  files.write("b", picture("b", 100))
  files.commit()
  files
}

pub type Damage = wrong_byte | unreadable

pub fn spoil(edit disk: SimulatedDevice, block: Size, damage: Damage) {
  match damage {
    // It's a different byte in each block.
    :wrong_byte => disk.corrupt(block, 7 * block % disk.shape.block_size)
    :unreadable => disk.make_unreadable(block)
  }
}

// Where the last commit left each log's blocks, oldest first, and each file's blocks.
pub data Survey {
  shared_log: List<Place>,
  regions: List<List<Place>>,
  shelves: List<List<Place>>,
  blocks_of: Map<Text, List<Size>> = Map(),
  shelf_of: Map<Text, Size> = Map(),
}

pub fn survey() -> Survey {
  volume = Volume.mount(1)
  var found = Survey {
    shared_log: volume.shared.places(),
    regions: volume.space.regions.map(region => places_of(volume, region.log)),
    shelves: volume.catalog.shelves.map(shelf => places_of(volume, shelf.log)),
  }

  for index, shelf in volume.catalog.shelves {
    for entry in shelf.entries(volume.layout) {
      found.shelf_of[entry.name] = index
      found.blocks_of[entry.name] = entry.details.extents.flat_map(extent => {
        List.filled_by(extent.length, at => Size(extent.start + at))
      })
    }
  }

  found
}

fn places_of(volume: Volume, log: Log) -> List<Place> {
  log.read(volume.layout).links.map(link => link.place)
}

pub fn Survey.logs(self) -> List<List<Place>> { [@shared_log].list() + @regions + @shelves }

// Every copy of every block of a log.
pub fn Survey.log_blocks(self) -> List<Size> {
  @logs().flat_map(log => log.flat_map(place => place.blocks()))
}
