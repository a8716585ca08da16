// Ways to fill a device.

import ../../device { Device }
import ../../spacelog { FileSystem }
import ./photos { picture }

// Returns false if the device is full.
pub fn try_write(edit files: FileSystem, name: Str, bytes: [u8]) -> Bool {
  files.write(name, bytes) catch :full {
    // A commit that ran out of blocks would have stopped the file system.
    expect files.size_of(name) succeeds
    return false
  }

  true
}

// Writes files of `size` bytes until one is refused, and returns their names.
pub fn fill(edit files: FileSystem, prefix: Str, size: Size) -> ignorable List<Text> {
  var names = List<Text>()
  loop {
    name = "{prefix}{names.size}"
    if not try_write(edit files, name, picture(name, size)) { return names }
    names.push(name)
  }
}

// Fills the device with files of one block, deletes every second one, and commits.
pub fn fill_with_holes(edit files: FileSystem) {
  for at, name in fill(edit files, "", Device.geometry().block_size) {
    if at % 2 == 0 { files.delete(name) }
  }

  files.commit()
}
