// Saves some devices as this version writes them, for later versions to mount. When the format
// changes, add its devices in a new folder, and never replace those that are there:
//
//     stet run tests/older/save.stet -- tests/older/saved/NAME

import io
import random { Rng }
import spacelog { FileSystem, Options }
import spacelog/device { Device }
import spacelog/simulated { SimulatedDevice }
import ./image { image_of_device, listing }

// A commit that adds no block to a log syncs, writes one copy of the root, and syncs again.
const calls_before_second_root = 3

// Some names are empty, some aren't ASCII, and some are longer than a block.
fn name_of(number: Int) -> Text {
  if number % 10 == 0 { "é".repeat(3 * number) } else { "listing-{number}/front.jpg" }
}

// A file may be empty or blank, or start with zeros. To keep the images small, it's mostly zeros.
fn any_bytes(edit rng: Rng, size_bits: Int) -> List<u8> {
  var bytes = List.filled(rng.below(1 << rng.below(size_bits)), u8(0))
  for at in rng.below(2) * rng.below(1000)..bytes.size by Device.geometry().block_size {
    bytes[at] = u8(rng.below(256))
  }

  bytes
}

// Runs long enough for every log to be flushed and condensed, and for files to be in pieces.
fn churn(edit files: FileSystem, steps: Int, names: Int, size_bits: Int) {
  var rng = random.new(steps)
  for _ in 0..steps {
    name = name_of(rng.below(names))
    if rng.chance(0.3) {
      files.delete(name) catch :not_found {}
    } else {
      files.write(name, any_bytes(edit rng, size_bits)) catch :full {}
    }

    if rng.chance(0.05) { files.commit() }
  }

  files.commit()
}

fn save(folder: Path, title: Str) {
  io.save("{folder}/{title}.image", image_of_device())
  io.save("{folder}/{title}.txt", listing())
}

fn main() {
  [argument] = Env.args() else panic("name the folder to write to")
  folder: Path = "{argument}"
  io.make_folders(folder)

  with Device = SimulatedDevice.new(1500) {
    var files = FileSystem.format(Options { shared_log_blocks: 2 })
    churn(edit files, 1500, 40, 17)
    save(folder, "large-blocks")
  }

  with Device = SimulatedDevice.new(800, block_size: 256) {
    var files = FileSystem.format(Options { region_blocks: 200 }, 1)
    churn(edit files, 2500, 60, 16)
    for number in 0..800 {
      files.write("filler {number}", "") catch :full { break }
    }

    files.commit()
    save(folder, "full")
  }

  with Device = SimulatedDevice.new(1500, block_size: 256) {
    var files = FileSystem.format(Options { region_blocks: 500, log_copies: 2 }, 1)
    churn(edit files, 2500, 60, 14)
    save(folder, "two-copies")
  }

  // The power is cut during a commit, so that only one copy of the root has it.
  var disk = SimulatedDevice.new(900, block_size: 300)
  var files = with Device = edit disk { FileSystem.format(Options { region_blocks: 300 }) }
  with Device = edit disk {
    churn(edit files, 2000, 60, 14)
    files.write("last", "written")
  }

  disk.fail_after(calls_before_second_root)
  with Device = edit disk {
    files.commit() catch :device_failed {}
  }

  disk.cut_power(0)
  with Device = edit disk { save(folder, "power-cut") }
}
