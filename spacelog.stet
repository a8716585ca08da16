// A file system that keeps its free space as logs, so that scattered deletions cost a few appends,
// and only the regions that it's allocating from take memory.
//
//     var disk = SimulatedDevice.new(1_000_000)
//     with Device = edit disk {
//       var files = FileSystem.format()
//       files.write("listing-7/front.jpg", photo)
//       files.commit()
//     }
//
// Every call on a file system has to be made with the same Device.

pub module

import ./catalog/shelf { Found }
import ./device { Device }
import ./options { layout_for }
import ./problem
import ./volume/contents
import ./volume/volume { Volume }

pub type Options = options.Options
pub type Problem = problem.Problem

// How many regions may have their free ranges in memory at once.
pub type MaxLoaded = Int where it >= 1

// This is unique because two copies would give out the same blocks.
pub unique type FileSystem {
  volume: Volume,
  // This is set during each change, so it stays set if one fails partway. What's in memory is then
  // unsound, though the device still has the last commit.
  is_stopped: Bool = false,
}

// Replaces whatever is on the device with an empty file system.
pub fn FileSystem.format(options: Options = Options {}, max_loaded: MaxLoaded = 8) -> FileSystem
    fails Problem uses Device {
  FileSystem { volume: Volume.format(layout_for(options, Device.geometry()), max_loaded) }
}

// Opens the file system as it was at its last commit.
pub fn FileSystem.mount(max_loaded: MaxLoaded = 8) -> FileSystem fails Problem uses Device {
  FileSystem { volume: Volume.mount(max_loaded) }
}

// Creates a file, or replaces the one that has this name.
pub fn FileSystem.write(edit self, name: Str, bytes: [u8]) fails Problem uses Device {
  @check_running()
  count = contents.blocks_for(@volume.layout, bytes.size)
  if count > @volume.space.free_blocks { fail Problem.full }
  replaced = @volume.catalog.find(name)

  @is_stopped = true
  extents = @volume.space.allocate(edit @volume.shared, count)
  entry = contents.write(@volume.layout, name, bytes, extents)
  if replaced is some(found) { @remove(found) }
  @volume.catalog.add(edit @volume.shared, entry)
  @is_stopped = false
}

pub fn FileSystem.read(edit self, name: Str) -> List<u8> fails Problem uses Device {
  found = @find(name) else fail Problem.not_found
  contents.read(@volume.layout, found.entry)
}

// Returns a file's size in bytes, or none if there's no such file.
pub fn FileSystem.size_of(edit self, name: Str) -> Size? fails Problem uses Device {
  @find(name)?.entry.size
}

// Deletes a file. Its blocks can be used again after the next commit.
pub fn FileSystem.delete(edit self, name: Str) fails Problem uses Device {
  found = @find(name) else fail Problem.not_found

  @is_stopped = true
  @remove(found)
  @is_stopped = false
}

// Makes every change so far durable.
pub fn FileSystem.commit(edit self) fails Problem uses Device {
  @check_running()

  @is_stopped = true
  @volume.commit()
  @is_stopped = false
}

// Returns every file's name, in no particular order.
pub fn FileSystem.names(self) -> List<Text> fails Problem uses Device {
  @check_running()
  @volume.catalog.shelves.flat_map(shelf => shelf.entries(@volume.layout).map(entry => entry.name))
}

fn FileSystem.check_running(self) {
  if @is_stopped { fail Problem.stopped }
}

fn FileSystem.find(edit self, name: Str) -> Found? {
  @check_running()
  @volume.catalog.find(name)
}

fn FileSystem.remove(edit self, found: Found) {
  @volume.catalog.remove(edit @volume.shared, found)
  for extent in found.entry.extents { @volume.space.free(edit @volume.shared, extent) }
}
