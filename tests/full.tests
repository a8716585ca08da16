import random
import ../device { Device }
import ../simulated { SimulatedDevice }
import ../spacelog { FileSystem, Options }
import ./helpers/checks { are_blank, mount_and_check }
import ./helpers/fill { fill, fill_with_holes, try_write }
import ./helpers/survey { survey }

const block_size = 256

with Device = SimulatedDevice.new(2000, block_size)

// Writes a file of this many blocks, and returns false if the device is full.
fn fits(edit files: FileSystem, name: Str, blocks: Int) -> Bool {
  try_write(edit files, name, List.filled(blocks * block_size, u8(1)))
}

fn format(region_blocks: Int, log_copies: Int = 1) -> FileSystem {
  FileSystem.format(Options { region_blocks, log_copies }, 2)
}

test "a file with a very long name is either refused, or can be committed and deleted" {
  log_copies = each(1, 2)
  var files = format(1 << 17, log_copies)
  name = "n".repeat(each(50_000, 95_000, 140_000, 190_000, 377_262) / log_copies)
  if fits(edit files, name, 1) {
    files.commit()
    files.delete(name)
  } else {
    expect name.size > 50_000 / log_copies
  }

  files.commit()
  expect mount_and_check().is_empty()
}

test "every file on a full device can be deleted, however often that's committed" {
  (region_blocks, log_copies) = each((64, 1), (512, 1), (1 << 17, 1), (512, 2), (1 << 17, 2))
  var files = format(region_blocks, log_copies), rng = random.new(1)
  var names = fill(edit files, "", each(0, 7) * block_size)
  expect files.audit().file_blocks > 700
  rng.shuffle(edit names)
  for batch in names.chunks(each(1, 5000)) {
    for name in batch { files.delete(name) }
    files.commit()
  }

  expect mount_and_check().is_empty()
}

test "every file on a full device can be erased" {
  var files = format(each(512, 1 << 17), each(1, 2)), rng = random.new(1)
  var names = fill(edit files, "", each(1, 7) * block_size)
  files.commit()
  blocks_of = survey().blocks_of
  rng.shuffle(edit names)
  for name in names {
    files.erase(name)
    expect are_blank(blocks_of[name])
  }

  expect mount_and_check().is_empty()
}

test "a write takes the blocks of a file that was just deleted" {
  var files = format(512)
  expect fits(edit files, "old", files.room() - 10)
  expect not fits(edit files, "new", 1000)
  files.delete("old")
  expect fits(edit files, "new", 1000)
}

test "a file can fill every hole in a device, and then be deleted" {
  (region_blocks, log_copies) = each((64, 1), (1 << 17, 1), (256, 2), (1 << 17, 2))
  var files = format(region_blocks, log_copies)
  fill_with_holes(edit files)
  expect files.room() > 200
  expect fits(edit files, "pieces", files.room() - 5 * log_copies)
  fill(edit files, "more", block_size)
  files.commit()
  expect mount_and_check().has("pieces")

  files.delete("pieces")
  files.commit()
  expect not mount_and_check().has("pieces")
}

test "a device that's kept full doesn't lose its room to its logs" {
  var files = format(each(256, 1 << 17), each(1, 2)), rng = random.new(1)
  var names = fill(edit files, "", block_size)
  at_first = names.size
  for round in 0..6000 {
    files.delete(names.swap_remove(rng.below(names.size)))
    names.extend(fill(edit files, "{round}-", block_size))
  }

  // A log may be up to twice the size that it needs to be.
  expect names.size > at_first * 8 / 10
  files.commit()
  expect mount_and_check().size == names.size
}

test "deleting every file gives back the room that their names took" {
  log_copies = each(1, 2)
  var files = format(each(256, 1 << 17), log_copies)
  at_first = files.room()
  for name in fill(edit files, "long".repeat(200), block_size) { files.delete(name) }
  expect fits(edit files, "everything", at_first - 40 * log_copies)
  files.commit()
  expect mount_and_check().size == 1
}

test "a write can have the room of names that were still in the shared log when they were deleted" {
  var files = format(512)
  names = List.filled_by(100, number => "{number}".pad_end(800))
  for name in names { files.write(name, "") }
  for name in names { files.delete(name) }
  expect fits(edit files, "everything", 1540)
}

test "refusing a write again and again doesn't wear the device" {
  var files = format(256, each(1, 2))
  for name in fill(edit files, "", block_size)[..500] { files.delete(name) }
  expect not fits(edit files, "large", 2000)
  before = Device.traffic
  expect not fits(edit files, "large", 2000)
  expect Device.traffic == before
}

test "a write is refused only when asking again would find no more room" (seed: u32) {
  var rng = random.new(seed), names = List<Text>()
  options = Options { region_blocks: 64 << rng.below(6), shared_log_blocks: rng.between(90, 200) }
  var files = FileSystem.format(options, 1 + rng.below(3))
  for round in 0..4 {
    longest_name = 1 << rng.below(12)
    for step in 0..rng.below(150) {
      name = "{round}-{step}".pad_end(rng.below(longest_name))
      if fits(edit files, name, rng.below(3)) { names.push(name) }
    }

    for _ in 0..rng.between(0, names.size) {
      files.delete(names.swap_remove(rng.below(names.size)))
    }

    expect not fits(edit files, "large", 2000)
    (room, written) = (files.room(), Device.traffic.blocks_written)
    expect not fits(edit files, "large", 2000)
    expect files.room() == room and Device.traffic.blocks_written == written
  }
}

test "a device of any shape that's nearly full can always commit" (seed: u32) {
  var rng = random.new(seed), names = List<Text>()
  log_copies = each(1, 2)
  blocks = if log_copies == 1 { rng.between(120, 1500) } else { rng.between(300, 3000) }
  options = Options {
    region_blocks: 64 << rng.below(6),
    shared_log_blocks: rng.between(3, 70),
    log_copies,
  }

  longest_name = 1 << rng.below(14)
  with Device = SimulatedDevice.new(blocks, block_size) {
    var files = FileSystem.format(options, 1) catch :bad_layout(_) {
      FileSystem.format(Options { log_copies })
    }

    for step in 0..600 {
      name = "{step}".pad_end(rng.below(longest_name))
      size = if rng.chance(0.05) { max(0, files.room() - rng.below(9)) } else { rng.below(3) }
      if fits(edit files, name, size) {
        names.push(name)
      } else {
        for _ in 0..min(names.size, 1 << rng.below(8)) {
          files.delete(names.swap_remove(rng.below(names.size)))
        }
      }

      if rng.chance(0.1) { files.commit() }
    }

    files.commit()
    expect mount_and_check().keys().sorted() == names.sorted()
    for place in survey().logs().flat_map(log => log) {
      expect place.blocks().size == log_copies
      if place.second is some(second) { expect (second - place.first).abs() >= 16 }
    }
  }
}
