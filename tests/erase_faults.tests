// Erases files while the device fails, loses power and fills up.

import random
import ../device { Device }
import ../disk/fixtures { read_whole_device }
import ../simulated { SimulatedDevice }
import ../spacelog { FileSystem, Options }
import ./helpers/changes { cramped_disk }
import ./helpers/checks { Files, are_blank, mount_and_check, read_all }
import ./helpers/devices { Hiccup }
import ./helpers/fill { fill_with_holes }
import ./helpers/photos { picture }
import ./helpers/survey { survey }

with Device = cramped_disk()

fn format(region_blocks: Int = 256) -> FileSystem {
  FileSystem.format(Options { region_blocks, log_copies: each(1, 2) }, 1)
}

// Returns false if the device failed.
fn erases(edit files: FileSystem, name: Str) -> Bool {
  {
    files.erase(name)
    true
  } catch :device_failed {
    expect files.names() fails :stopped
    false
  }
}

// Fills the device with small files, and puts one called "pieces" in place of every second one.
fn store_pieces() -> Files {
  var files = format(1000)
  fill_with_holes(edit files)
  files.write("pieces", picture("pieces", 650 * 512))
  files.commit()
  read_all(edit files)
}

test "an erase that fails at any write or sync says so, and leaves the whole file or none of it" {
  var start = SimulatedDevice.new(2000, block_size: 512)
  (with_file, blocks) = with Device = edit start { (store_pieces(), survey().blocks_of["pieces"]) }
  var without_file = copy with_file
  _ = without_file.swap_remove("pieces")

  for calls in 0..10_000 {
    var disk = copy start, hiccup = Hiccup { calls_left: calls }
    var files = with Device = edit disk { FileSystem.mount(1) }
    is_erased = with Device = edit disk, Device = edit hiccup { erases(edit files, "pieces") }
    expect is_erased == (hiccup.calls_left >= 0)

    disk.cut_power(calls)
    found = with Device = edit disk { mount_and_check() }
    if is_erased {
      expect found == without_file and with Device = edit disk { are_blank(blocks) }
      expect calls > 20
      return
    }

    expect found == with_file or found == without_file
  }

  panic("the erase never finished")
}

// Each block of one of these files starts with its version, which no other file has.
fn marked(version: Int, blocks: Int) -> List<u8> {
  "version {version}.".pad_end(256, 'x').repeat(blocks).into_bytes()
}

fn blocks_marked_like(bytes: [u8]) -> List<Size> {
  all = read_whole_device()
  List.filled_by(700, block => Size(block)).filter(block => all.chunk(block, 256) == bytes[..256])
}

test "erasing agrees with a Map on a device that keeps filling up and losing power" (seed: u32) {
  var files = format(), rng = random.new(seed), model = Files()
  for version in 0..150 {
    name = "photo {rng.below(20)}"
    if not model.has(name) or rng.chance(0.5) {
      bytes = marked(version, 1 + rng.below(1 << rng.below(9)))
      files.write(name, bytes) catch :full { continue }
      model[name] = bytes
    } else if rng.chance(0.5) {
      files.delete(name)
      _ = model.swap_remove(name)
    } else {
      (size, blocks) = (model[name].size, blocks_marked_like(model[name]))
      files.erase(name)
      _ = model.swap_remove(name)
      if rng.chance(0.3) {
        Device.cut_power(version)
        expect mount_and_check() == model
        files = FileSystem.mount(1)
      }

      expect blocks.size * 256 == size and are_blank(blocks)
    }
  }

  expect read_all(edit files) == model
  expect files.audit() succeeds
}

test "an erased file doesn't come back if either copy of the root goes bad" {
  var files = format()
  files.write("a", "a lamp")
  files.commit()
  files.erase("a")
  Device.cut_power(each(0..4))
  Device.corrupt(each(0, 1), 30)
  expect mount_and_check().is_empty()
}
