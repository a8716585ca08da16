import random
import ./simulated { SimulatedDevice }
import ./tests/helpers/photos { blank_disk, picture, store_a_and_b }

with Device = SimulatedDevice.new(2000, block_size: 256)

const small_regions = Options { region_blocks: 256 }

test "a file of any size reads back, before and after mounting" {
  var files = FileSystem.format(small_regions), rng = random.new(1)
  bytes = rng.bytes(each(0, 1, 255, 256, 257, 512, 65_536, 150_001))
  files.write("photo", bytes)
  expect files.read("photo") == bytes
  files.commit()

  files = FileSystem.mount()
  expect files.read("photo") == bytes and files.size_of("photo") == bytes.size
}

test "files can be replaced, deleted and listed" {
  var files = FileSystem.format()
  for name in ["a", "b", ""] { files.write(name, "first") }
  files.write("a", "second")
  files.delete("b")
  expect files.names().sorted() == ["", "a"]
  expect files.read("a") == "second".bytes
  expect files.size_of("b") is none
  expect files.read("b") fails :not_found
  expect files.delete("b") fails :not_found
}

test "a file that doesn't fit is refused, and the one that it would replace stays" {
  var files = FileSystem.format()
  files.write("a", "kept")
  expect files.write("a", List.filled(2000 * 256, u8(1))) fails :full
  expect files.read("a") == "kept".bytes
}

test "after a change fails partway, nothing works until the next mount" {
  var files = FileSystem.format()
  files.write("a", "committed")
  files.commit()
  Device.fail_after(0)
  expect files.write("a", "lost") fails :device_failed

  Device.cut_power(0)
  expect files.read("a") fails :stopped
  expect files.write("b", "") fails :stopped
  expect files.delete("a") fails :stopped
  expect files.erase("a") fails :stopped
  expect files.names() fails :stopped
  expect files.commit() fails :stopped
  expect files.scrub() fails :stopped
  files = FileSystem.mount()
  expect files.read("a") == "committed".bytes
}

test "a stopped file system still answers what it can without the device"
    with Device = blank_disk() {
  var files = store_a_and_b()
  Device.fail_after(0)
  expect files.write("c", picture("c", 5)) fails :device_failed
  expect files.size_of("a") fails :stopped
  expect files.free_extents(0) fails :stopped
  expect files.audit() fails :stopped
  expect files.room() > 0 and files.regions().size == 4 and files.stats().files == 2
}

test "formatting replaces an older file system" {
  expect FileSystem.mount() fails :not_formatted
  var files = FileSystem.format(small_regions)
  files.write("a", "old")
  files.commit()
  _ = FileSystem.format()
  expect FileSystem.mount().names().is_empty()
}

test "a number of copies other than 1 or 2 is refused, and nothing is written" {
  expect FileSystem.format(Options { log_copies: each(-1, 0, 3) }) fails :bad_layout(_)
  expect Device.traffic.blocks_written == 0
}

test "a device remembers how many copies its logs have, and both count as bookkeeping" {
  log_copies = each(1, 2)
  _ = FileSystem.format(Options { log_copies })
  var files = FileSystem.mount()

  // The name fills two blocks of the shared log, beside the roots and the region's one block.
  files.write("n".repeat(400), "photo")
  files.commit()
  usage = files.audit()
  expect usage.file_blocks == 1 and usage.bookkeeping_blocks == 2 + 3 * log_copies
}

test "a layout that can't work is refused" {
  expect FileSystem.format(Options { region_blocks: each(-1, 63, 1 << 31) }) fails :bad_layout(_)
  expect FileSystem.format(Options { shared_log_blocks: each(0, 2) }) fails :bad_layout(_)
  with Device = SimulatedDevice.new(each(1, 2, 60)) {
    expect FileSystem.format() fails :bad_layout(_)
  }

  with Device = SimulatedDevice.new(2000, block_size: 255) {
    expect FileSystem.format() fails :bad_layout(_)
    expect FileSystem.mount() fails :not_formatted
  }
}

test "a shared log that's too short or too long is refused with its limits, and the files stay"
    with Device = blank_disk() {
  log_copies = each(1, 2)
  _ = store_a_and_b(log_copies)
  options = Options { region_blocks: 1000, log_copies }
  for shared_log_blocks in [0, 4, (1 << 30) + 1] {
    expect FileSystem.format(Options { ..options, shared_log_blocks }) fails :bad_layout(
      "shared_log_blocks has to be from 5 to 2^30"
    )
  }

  expect FileSystem.mount(1).names().sorted() == ["a", "b"]
  expect FileSystem.format(Options { ..options, shared_log_blocks: 5 }) succeeds
}
