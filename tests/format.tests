// Pins what's written to the device. The fingerprints with CRC-32C were taken from the versions
// that formatted devices so, and while they match, those can still mount one that this version has
// changed. A change that rightly alters the writes may replace them, as long as the devices in
// older/ still mount.

import random
import xxh { Xxh64 }
import ../device { Device }
import ../disk/layout { FileChecksum, Layout }
import ../options { layout_for }
import ../simulated { SimulatedDevice }
import ../spacelog { FileSystem, MaxLoaded, Options }
import ../volume/volume { Volume }
import ./helpers/devices { Decay }

// Passes every call on, and hashes the writes and syncs in order. It leaves out the sync after a
// root's second copy, which the first version didn't make.
type Recorder { hash: Xxh64, roots_written: Int = 0 }

Recorder is Device {
  fn write(edit self, block: Size, bytes: [u8]) -> Device.write {
    @hash.add("write {block}")
    @hash.add(bytes)
    @roots_written += Int(block < 2 and bytes.starts_with("spacelg1"))
    Device.write(block, bytes)
  }

  fn sync(edit self) -> Device.sync {
    if @roots_written == 2 { @roots_written = 0 } else { @hash.add("sync") }
    Device.sync()
  }

  forward geometry, read
}

// Names of several shapes, from empty to longer than a block.
fn name_of(number: Int) -> Text {
  match number % 8 {
    0 => "é".repeat(number / 8 % 200)
    1 => "{number}"
    2 => "{xxh.xxh64("{number}").hex(16)}.png"
    3 => "listing-{number}/back.jpg"
    else => "listing-{number}/front.jpg"
  }
}

// How a long run of random changes is made.
data Run {
  options: Options = Options {},
  file_checksum: FileChecksum = :crc32c,
  max_loaded: MaxLoaded,
  // How many different names it uses. This is also its seed.
  names: Int,
  // A file has fewer than 2^size_bits bytes.
  size_bits: Int,
}

const default_run = Run { max_loaded: 8, names: 5000, size_bits: 16 }

// On a few thousand small blocks, this keeps filling the device.
const filling_run = Run {
  options: Options { region_blocks: 2000 },
  max_loaded: 1,
  names: 1500,
  size_bits: 13,
}

// Makes the changes, and returns a hash of every answer.
fn answers(run: Run) -> u64 {
  Run { options, file_checksum, max_loaded, names, size_bits } = run
  layout = Layout { ..layout_for(options, Device.geometry()), file_checksum }
  var files = FileSystem.of(Volume.format(layout, max_loaded))
  var rng = random.new(names)
  var hash = Xxh64.new()
  for step in 0..12_000 {
    name = name_of(rng.below(names))
    is_emptying = step / 3000 == 2
    {
      match rng.below(1000) {
        0 => files = FileSystem.mount(max_loaded)
        1..=20 => {
          files.commit()
          hash.add("{files.stats()} {files.regions()}")
        }
        21..=120 => hash.add(files.read(name))
        121..=350 => files.delete(name)
        else => if is_emptying {
          files.delete(name)
        } else {
          zeros = List.filled(rng.below(1 << rng.below(size_bits)), u8(0))
          files.write(name, zeros + rng.bytes(rng.below(1 << rng.below(size_bits))))
        }
      }
    } catch problem {
      hash.add("{problem}")
    }

    hash.add("{files.room()}")
  }

  hash.add("{files.names()} {files.audit()}")
  hash.digest()
}

fn fingerprint(take disk: SimulatedDevice, run: Run) -> Text {
  var recorder = Recorder { hash: Xxh64.new() }
  answered = with Device = take disk, Device = edit recorder { answers(run) }
  recorder.fingerprint(answered)
}

fn Recorder.fingerprint(self, answered: u64) -> Text {
  "{@hash.digest().hex(16)} {answered.hex(16)}"
}

test "the writes and the answers are the first version's, with the default options" {
  expect fingerprint(SimulatedDevice.new(300_000), default_run)
    == "77fb3472df86eef9 7e0d3208ab42d45e"
}

test "the writes and the answers are the first version's, with many small regions" {
  disk = SimulatedDevice.new(20_000, block_size: 512)
  run = Run { options: Options { region_blocks: 700 }, max_loaded: 2, names: 3000, size_bits: 15 }
  expect fingerprint(disk, run) == "21b19ce7684a02d3 3d845da3a2f3e8a0"
}

test "the writes and the answers are the first version's, on a device that keeps filling up" {
  disk = SimulatedDevice.new(5000, block_size: 300)
  expect fingerprint(disk, filling_run) == "548d7feb20ba3208 1f80a97ab8185cc8"
}

// These writes are from the version that added the hash.
test "with files checked by a hash, the answers are still the first version's" {
  expect fingerprint(SimulatedDevice.new(300_000), Run { ..default_run, file_checksum: :xxh64 })
    == "53f32f8f427768f6 7e0d3208ab42d45e"
}

// This fingerprint is from the version that added the second copy.
test "with two copies, the writes and the answers are the same if one of each goes bad" {
  run = Run { ..filling_run, options: Options { ..filling_run.options, log_copies: 2 } }
  disk = SimulatedDevice.new(7000, block_size: 300)
  expected = fingerprint(disk, run)
  expect expected == "501d7ea19061f001 01f8198f5161f5b4"

  var recorder = Recorder { hash: Xxh64.new() }, decay = Decay { rng: random.new(1) }
  answered = with Device = take disk, Device = edit decay, Device = edit recorder { answers(run) }

  expect recorder.fingerprint(answered) == expected and decay.bad.size > 100
}
