import random
import ../device { Device }
import ../disk/fixtures { read_blocks }
import ../simulated { SimulatedDevice }
import ../spacelog { FileSystem, Findings, Options }
import ./helpers/checks { are_blank, mount_and_check, read_all }
import ./helpers/devices { WornDevice }
import ./helpers/fill { fill_with_holes }
import ./helpers/photos { blank_disk, photo, picture, store_a_and_b }
import ./helpers/survey { survey }

with Device = blank_disk()

// Searches the whole device for each block's worth of these bytes.
fn blocks_holding(bytes: [u8]) -> List<Size> {
  List.filled_by(4000, block => Size(block)).filter(block => {
    found = read_blocks(block)
    bytes.chunks(512).any(piece => found.starts_with(piece))
  })
}

test "an erased file is gone after a power cut, and its blocks have only zeros" {
  var files = store_a_and_b()
  blocks = blocks_holding(picture("a", 1300))
  files.erase("a")
  Device.cut_power(each(0..4))
  expect blocks.size == 3 and are_blank(blocks)
  expect mount_and_check() == Map.of_pairs([("b", picture("b", 100))])

  files = FileSystem.mount(1)
  expect files.audit().file_blocks == 1
  expect files.scrub() == Findings {}
}

test "erasing a name that no file has writes nothing, and an erased name can be used again" {
  var files = store_a_and_b(), before = Device.traffic
  expect files.erase("c") fails :not_found
  expect Device.traffic == before

  files.erase("a")
  before = Device.traffic
  expect files.erase("a") fails :not_found
  expect Device.traffic == before

  files.write("a", picture("a", 600))
  expect files.read("a") == picture("a", 600)

  // Nor does it commit what's waiting.
  before = Device.traffic
  expect files.erase("c") fails :not_found
  expect Device.traffic == before
}

test "erasing a file that was never committed makes the other changes durable too" {
  var files = store_a_and_b()
  files.write("c", picture("c", 600))
  files.write("d", picture("d", 100))
  blocks = blocks_holding(picture("c", 600))
  files.erase("c")
  Device.cut_power(each(0..4))
  expect blocks.size == 2 and are_blank(blocks)
  expect mount_and_check() == Map.of(
    [("a", 1300), ("b", 100), ("d", 100)],
    ((name, size)) => (Text(name), picture(name, size)),
  )
}

test "a file that's damaged and can't be read is erased without reading it" {
  var files = store_a_and_b()
  blocks = blocks_holding(picture("a", 1300))
  Device.corrupt(blocks[0], 0)
  Device.make_unreadable(blocks[2])
  reads = Device.read.calls.size
  files.erase("a")
  expect Device.read.calls.size == reads
  expect blocks.size == 3 and are_blank(blocks)
  expect files.scrub() == Findings {}
}

test "a file in many pieces is erased from among the others, and its room can be used again" {
  var files = store_a_and_b()
  fill_with_holes(edit files)
  (others, big) = (read_all(edit files), picture("big", 1200 * 512))
  files.write("big", big)
  files.commit()
  blocks = survey().blocks_of["big"]
  expect blocks.size == 1200 and blocks.count(block => not blocks.has(block + 1)) > 100

  files.erase("big")
  expect are_blank(blocks)
  expect read_all(edit files) == others
  expect files.audit() succeeds
  files.write("big", big)
  expect files.read("big") == big
}

test "a block that refuses its zeros fails an erase, which still zeros the file's other blocks"
    with Device = WornDevice { disk: blank_disk() } {
  var files = store_a_and_b(), blocks = blocks_holding(picture("a", 1300))
  bad = blocks.remove(each(0..3))
  Device.spoil(bad, :refuses_writes)
  expect files.erase("a") fails :device_failed
  expect files.read("b") fails :stopped
  Device.disk.cut_power(each(0..4))
  expect blocks.size == 2 and are_blank(blocks)
  expect mount_and_check() == Map.of_pairs([("b", picture("b", 100))])
}

test "so do two such blocks of a file in many pieces"
    with Device = WornDevice { disk: blank_disk() } {
  var files = store_a_and_b()
  fill_with_holes(edit files)
  others = read_all(edit files)
  files.write("big", picture("big", 1200 * 512))
  files.commit()
  var blocks = copy survey().blocks_of["big"]
  for bad in [blocks.remove(1199), blocks.remove(3)] { Device.spoil(bad, :refuses_writes) }
  expect files.erase("big") fails :device_failed
  Device.disk.cut_power(0)
  expect blocks.size == 1198 and are_blank(blocks)
  expect mount_and_check() == others
}

test "an empty file can be erased" {
  var files = store_a_and_b()
  files.write("e", "")
  files.commit()
  files.erase("e")
  expect files.names().sorted() == ["a", "b"]
}

test "erasing on a device that has died stops the file system" {
  var files = store_a_and_b()
  Device.fail_after(0)
  expect files.erase("a") fails :device_failed
  expect files.read("b") fails :stopped
}

test "deleting or replacing a file leaves its bytes on the device" {
  var files = store_a_and_b()
  blocks = blocks_holding(picture("a", 1300))
  if each(true, false) { files.delete("a") } else { files.write("a", "another") }
  files.commit()
  expect blocks.size == 3 and blocks_holding(picture("a", 1300)) == blocks
}

test "a file that's lost before its commit leaves its bytes, and can't be erased" {
  var files = store_a_and_b()
  files.write("c", picture("c", 600))
  blocks = blocks_holding(picture("c", 600))
  files = FileSystem.mount(1)
  expect files.names().sorted() == ["a", "b"]
  expect files.erase("c") fails :not_found
  expect blocks.size == 2 and blocks_holding(picture("c", 600)) == blocks
}

test "formatting leaves the old files' bytes on the device" {
  log_copies = each(1, 2)
  _ = store_a_and_b(log_copies)
  blocks = blocks_holding(picture("a", 1300))
  files = FileSystem.format(Options { region_blocks: 1000, log_copies }, 1)
  expect files.names().is_empty()
  expect blocks.size == 3 and blocks_holding(picture("a", 1300)) == blocks
}

test "a file that takes several writes is zeroed to its ends and no further" {
  block_size = each(300, 4096, 1 << 20)
  count = (2 << 20) / block_size + each(0, 1)
  with Device = SimulatedDevice.new(count + 2000, block_size) {
    var files = FileSystem.format()
    files.write("before", "a lamp")
    files.write("large", List.filled(count * block_size, u8(1)))
    files.write("after", "a sofa")
    files.commit()
    blocks = survey().blocks_of
    expect blocks["large"] == List.filled_by(count, at => Size(blocks["before"][0] + 1 + at))
    expect blocks["after"] == [blocks["large"][count - 1] + 1]

    written = Device.traffic.blocks_written
    files.erase("large")
    expect are_blank(blocks["large"]) and Device.traffic.blocks_written == written + count + 2
    expect files.read("before") == "a lamp".bytes and files.read("after") == "a sofa".bytes
  }
}

test "a file that takes several writes is zeroed around whichever blocks refuse" (seed: u32) {
  var rng = random.new(seed), device = WornDevice { disk: SimulatedDevice.new(500, 1 << 16) }
  var files = with Device = edit device { FileSystem.format() }
  var blocks = with Device = edit device {
    files.write("large", List.filled(40 << 16, u8(1)))
    files.commit()
    copy survey().blocks_of["large"]
  }

  for _ in 0..=rng.below(6) {
    device.spoil(blocks.remove(rng.below(blocks.size)), :refuses_writes)
  }

  with Device = edit device { expect files.erase("large") fails :device_failed }
  device.disk.cut_power(seed)
  expect with Device = edit device { are_blank(blocks) }
}

test "erasing a file doesn't load its regions" {
  var files = store_a_and_b()
  files.write("big", List.filled(2500 * 512, u8(1)))
  files.commit()
  files = FileSystem.mount(1)
  files.erase("big")
  expect files.stats().region_loads == 0
}

test "an erase that finds its shelf damaged writes nothing, and doesn't stop the file system" {
  var files = FileSystem.format()
  for number in 0..1000 { files.write("p{number}", photo(number)) }
  files.commit()
  [shelf] = survey().shelves else panic("the device has one region")
  block = shelf[each(0, shelf.size - 1)].first
  Device.corrupt(block, 100)
  files = FileSystem.mount()
  written = Device.traffic.blocks_written
  expect files.erase("p5") fails :damaged
  expect Device.traffic.blocks_written == written

  // Corrupting a byte again restores it.
  Device.corrupt(block, 100)
  expect files.read("p5") == photo(5)
  expect files.erase("p5") succeeds
}
