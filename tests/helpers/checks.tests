// What the tests expect of a device, worked out without knowing its format.

import ../../device { Device }
import ../../disk/fixtures { read_blocks }
import ../../shared/root { Root }
import ../../spacelog { FileSystem }
import ./devices { ReadOnly }

// The plain version of a file system.
pub type Files = Map<Text, List<u8>>

// Passes every call on, and notes which blocks are read.
type Watcher { was_read: List<Bool>, block_size: Size }

Watcher is Device {
  fn read(edit self, block: Size, edit into: [u8]) -> Device.read {
    @was_read[block..block + into.size / @block_size].fill(true)
    Device.read(block, edit into)
  }

  forward geometry, write, sync
}

pub fn are_blank(blocks: [Size]) -> Bool {
  blocks.all(block => read_blocks(block).all(byte => byte == 0))
}

pub fn read_all(edit files: FileSystem) -> Files {
  var all = Files()
  for name in files.names() {
    expect not all.has(name)
    all[name] = files.read(name)
  }

  all
}

// Mounts the device, expects its free space to be exact, and returns its files. A block is in use
// if mounting, replaying the logs or reading the files touches it, and otherwise has to be free.
// Only a scrub touches the second copy of a log's block, so a device with two gets one as well.
pub fn mount_and_check() -> Files {
  geometry = Device.geometry()
  var is_free = List.filled(geometry.blocks, false)
  var watcher = Watcher { was_read: is_free, block_size: geometry.block_size }
  all = with Device = edit watcher {
    var files = FileSystem.mount()
    for index, region in files.regions() {
      extents = files.free_extents(index)
      for extent in extents {
        is_free[extent.start..extent.start + extent.length].fill(true)
      }

      expect not region.is_loaded
      expect region.free_blocks == extents.sum(extent => Int(extent.length))
      expect region.longest_run <= (extents.map(extent => extent.length).max() else 0)
    }

    if Root.load().root.layout.log_copies == 2 {
      _ = with Device = ReadOnly {} { files.scrub() }
    }

    read_all(edit files)
  }

  expect is_free == watcher.was_read.map(was_read => not was_read)
  all
}
