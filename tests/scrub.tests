// What a scrub repairs and reports, even on a device that fails while it runs.

import random
import ../device { Device }
import ../disk/fixtures { read_whole_device }
import ../shared/root
import ../simulated { SimulatedDevice }
import ../spacelog { FileSystem, Findings, Options }
import ./helpers/changes { cramped_disk, cramped_options, make_changes }
import ./helpers/checks { Files, mount_and_check, read_all }
import ./helpers/devices { WornDevice, curable_faults }
import ./helpers/fill { fill }
import ./helpers/photos {
  blank_disk, disk_with_photos, photo, photos_left, picture, store_a_and_b, store_photos,
}
import ./helpers/survey { survey }

with Device = WornDevice { disk: blank_disk() }

test "a scrub durably repairs any one block of bookkeeping, and changes nothing else" {
  var files = store_photos()
  (bytes, room, regions, stats) =
    (read_whole_device(), files.room(), files.regions(), files.stats())
  damage = each(curable_faults)
  for block in [Size(0), 1].list() + survey().log_blocks() {
    Device.spoil(block, damage)
    Device.written.clear()
    expect files.scrub() == Findings { repaired: [block] }
    Device.disk.cut_power(block)
    expect Device.written == [block] and read_whole_device() == bytes
    expect files.room() == room and files.regions() == regions and files.stats() == stats

    expect files.scrub() == Findings {}
    expect Device.written == [block]
  }
}

test "with one copy, a bad block of any log is a lost log, and nothing is written" {
  var files = store_photos(log_copies: 1)
  damage = each(curable_faults)
  for block in survey().log_blocks() {
    with Device = WornDevice { disk: Device.disk } {
      Device.spoil(block, damage, at: 9)
      expect files.scrub() == Findings { lost_logs: 1 }
      expect Device.written.is_empty()
    }
  }
}

test "each lost log counts once, and the blocks of those after it are still repaired" {
  var files = store_photos()
  found = survey()
  for place in found.shared_log + found.regions[0] + found.shelves[0] {
    for block in place.blocks() { Device.spoil(block, :unreadable) }
  }

  block = found.shelves[3][0].first
  Device.spoil(block, :wrong_byte)
  expect files.scrub() == Findings { repaired: [block], lost_logs: 3 }
  expect files.size_of("p1") == 100
}

test "a scrub counts a lost shelf, skips its files, and goes on to the others" {
  _ = store_photos()
  found = survey()
  Device.disk.cut_power(0)
  shelf = each(0..4)
  damages = [each(curable_faults), each(curable_faults)]
  place = found.shelves[shelf][each(0, found.shelves[shelf].size - 1)]
  for at, block in place.blocks() { Device.spoil(block, damages[at]) }

  names = found.shelf_of.keys()
  elsewhere = names.first_where(name => found.shelf_of[name] != shelf) else panic("there are four")
  skipped = names.first_where(name => found.shelf_of[name] == shelf) else panic("it has a log")
  for name in [elsewhere, skipped] { Device.disk.corrupt(found.blocks_of[name][0], 0) }

  Device.written.clear()
  var files = FileSystem.mount(1)
  if damages.has(:unreadable) {
    expect files.names() fails :device_failed
  } else {
    expect files.names() fails :damaged
  }

  expect files.scrub() == Findings { lost_logs: 1, damaged_files: [elsewhere] }
  expect Device.written.is_empty()
  expect files.read(elsewhere) fails :damaged
}

test "a copy that takes no write, or that a write doesn't cure, is still bad" {
  var files = store_photos()
  found = survey()
  places = [found.shared_log[0], found.regions[0][0], found.shelves[0][0]]
  turn = each(0..3)
  side = each(0, 1)
  (unwritable, incurable, wrong) = (
    places[turn].blocks()[side],
    places[(turn + 1) % 3].blocks()[1 - side],
    places[(turn + 2) % 3].blocks()[side],
  )

  Device.spoil(unwritable, :dead)
  Device.spoil(incurable, :stays_unreadable)
  Device.disk.corrupt(wrong, 200)
  expect files.scrub()
    == Findings { repaired: [wrong], still_bad: [unwritable, incurable].sorted() }
  expect read_all(edit files) == photos_left()
}

test "a copy that reads back with the wrong bytes is still bad" {
  var files = store_photos()
  block = each(Size(1), survey().log_blocks()[0])
  Device.disk.corrupt(block, 200)
  Device.spoil(block, :drops_writes)
  expect files.scrub() == Findings { still_bad: [block] }
}

test "a scrub checks uncommitted files, and wherever the device dies, says so and harms nothing" {
  set_time_limit(120s)
  var intact = disk_with_photos()
  (found, damage) = (with Device = edit intact { survey() }, each(curable_faults))
  log_block = found.shelves[1][0].first
  for calls in 0..10_000 {
    with Device = WornDevice { disk: intact } {
      var files = FileSystem.mount(1)
      files.write("new", photo(600))
      [new_block] = Device.written else panic("the file has one block, and isn't committed")
      for block in [new_block, found.blocks_of["p1"][0], found.blocks_of["p10"][0]] {
        Device.disk.corrupt(block, 0)
      }

      for block in [1, log_block] { Device.spoil(block, damage) }
      Device.disk.fail_after(calls)
      findings: Findings? = files.scrub() catch :device_failed { none }
      Device.disk.cut_power(calls)
      if findings is none { expect files.read("p2") fails :stopped }

      files = FileSystem.mount(1)
      expect files.names().sorted() == found.shelf_of.keys().sorted()
      again = files.scrub()
      expect again == Findings { repaired: again.repaired, damaged_files: ["p1", "p10"] }
      expect again.repaired.all(block => block == 1 or block == log_block)

      // The first scrub that returns is the first whose calls all succeeded.
      if findings is some(first) {
        expect first == Findings { repaired: [1, log_block], damaged_files: ["new", "p1", "p10"] }
        expect again.repaired.is_empty()
        return
      }
    }
  }

  panic("no scrub finished")
}

test "damaged files are named in byte order, whichever of their blocks is bad" {
  var files = store_photos()
  names: List<Text> = ["", "Z", "a", "a/b", "z", "é", "\u{FF5E}", "\u{1F4F7}"]
  for name in names.reversed() { files.write(name, List.filled(3 * 512, u8(1))) }
  files.commit()
  found = survey()
  for at, name in names {
    Device.spoil(found.blocks_of[name][at % 3], curable_faults[at % 2])
  }

  Device.written.clear()
  expect files.scrub() == Findings { damaged_files: names }
  expect Device.written.is_empty()
}

test "a wrong byte just past a file's end is no damage, but its last byte is" {
  var files = store_a_and_b()
  block = survey().blocks_of["b"][0]
  Device.disk.corrupt(block, 100)
  expect files.read("b") == picture("b", 100)
  expect files.scrub() == Findings {}

  Device.disk.corrupt(block, 99)
  expect files.read("b") fails :damaged
  expect files.scrub() == Findings { damaged_files: ["b"] }
  expect files.size_of("b") == 100
}

test "on a full device, a scrub finds just what any 16 unreadable blocks in a row hold" {
  set_time_limit(480s)
  var files = store_photos()
  for at, name in fill(edit files, "first ", size: 100) {
    if at % 2 == 1 { files.delete(name) }
  }

  fill(edit files, "second ", size: 100)
  files.commit()
  Device.disk.cut_power(0)
  (found, names) = (survey(), files.names())
  bookkeeping = found.log_blocks().sorted()
  var owners = List<Text?>.filled(4000, none)
  for name, blocks in found.blocks_of { owners[blocks[0]] = name }

  for start in 2..=3984 {
    with Device = copy Device.disk {
      for block in start..start + 16 { Device.make_unreadable(block) }
      files = FileSystem.mount(1)
      expect files.names() == names
      expect files.scrub() == Findings {
        repaired: bookkeeping.filter(block => start <= block < start + 16),
        damaged_files: owners[start..start + 16].filter_map(owner => owner).sorted(),
      }

      for name in names { files.delete(name) }
      files.commit()
      expect files.audit().file_blocks == 0
    }
  }
}

test "with one copy, a scrub repairs a root and names a damaged file"
    with Device = SimulatedDevice.new(1000) {
  var files = FileSystem.format()
  files.write("a", "a".repeat(100))
  block_of_b = files.free_extents(0)[0].start
  files.write("b", "b".repeat(100))
  files.commit()
  expect files.scrub() == Findings {}

  Device.corrupt(0, 30)
  Device.corrupt(block_of_b, 0)
  expect files.scrub() == Findings { repaired: [0], damaged_files: ["b"] }

  Device.cut_power(each(0..4))
  Device.corrupt(1, 30)
  files = FileSystem.mount()
  expect files.read("a") == "a".repeat(100).bytes
  expect files.read("b") fails :damaged
}

test "with no intact root, a scrub fails as an audit does, and only syncs"
    with Device = SimulatedDevice.new(2000, block_size: 256) {
  var files = FileSystem.format(Options { log_copies: each(1, 2) })
  files.write("a", "kept")
  unreadable = each(0..=2)
  for block in 0..2 {
    if block < unreadable { Device.make_unreadable(block) } else { Device.corrupt(block, 30) }
  }

  // This is the first copy of the region's log.
  Device.corrupt(2, 0)
  before = Device.traffic
  if unreadable > 0 {
    expect files.audit() fails :device_failed
    expect files.scrub() fails :device_failed
  } else {
    expect files.audit() fails :damaged
    expect files.scrub() fails :damaged
  }

  expect Device.traffic.blocks_written == before.blocks_written
  expect Device.traffic.syncs == before.syncs + 1
  expect files.read("a") == "kept".bytes
}

test "scrubs that are cut off harm nothing, and one that finishes leaves every copy intact" (
  seed: u32,
) {
  var device = WornDevice { disk: cramped_disk() }, rng = random.new(seed)
  var possible = [Files()].list()
  _ = with Device = edit device { FileSystem.format(cramped_options(2)) }
  for _ in 0..6 {
    // The files are changed, and then one copy of about half of the bookkeeping goes bad.
    var files = with Device = edit device { FileSystem.mount(1) }, bad = List<Size>()
    with Device = edit device {
      make_changes(edit files, edit rng, rng.below(80), edit possible)
    }

    places =
      [root.place].list() + (with Device = edit device { survey() }).logs().flat_map(log => log)
    for place in places {
      if rng.chance(0.5) { bad.push(place.blocks()[rng.below(2)]) }
    }

    for block in bad { device.spoil(block, curable_faults[rng.below(2)]) }
    while rng.chance(0.6) {
      device.disk.fail_after(rng.below(5 * places.size))
      with Device = edit device {
        _ = files.scrub() catch :device_failed { Findings {} }
      }

      device.disk.cut_power(rng.below(1000))
      files = with Device = edit device { FileSystem.mount(1) }
    }

    findings = with Device = edit device { files.scrub() }
    expect findings == Findings { repaired: findings.repaired.filter(block => bad.has(block)) }
    device.disk.cut_power(rng.below(1000))
    found = with Device = edit device { mount_and_check() }
    expect possible.has(found)
    possible = [found]

    // Either copy of each block is now enough by itself.
    for side in 0..2 {
      with Device = copy device {
        for place in places { Device.spoil(place.blocks()[side], :unreadable) }
        expect mount_and_check() == found
      }
    }
  }
}
