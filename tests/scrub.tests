import ../device { Device }
import ../disk/fixtures { read_whole_device }
import ../spacelog { FileSystem, Findings }
import ./helpers/checks { read_all }
import ./helpers/devices { WornDevice, curable_faults }
import ./helpers/fill { fill }
import ./helpers/photos {
  blank_disk, disk_with_photos, photo, photos_left, picture, store_a_and_b, store_photos,
}
import ./helpers/survey { survey }

with Device = WornDevice { disk: blank_disk() }

test "a scrub durably repairs any one block of bookkeeping, and changes nothing else" {
  var files = store_photos()
  (bytes, room, regions, stats) =
    (read_whole_device(), files.room(), files.regions(), files.stats())
  damage = each(curable_faults)
  for block in [Size(0), 1].list() + survey().log_blocks() {
    Device.spoil(block, damage)
    Device.written.clear()
    expect files.scrub() == Findings { repaired: [block] }
    Device.disk.cut_power(block)
    expect Device.written == [block] and read_whole_device() == bytes
    expect files.room() == room and files.regions() == regions and files.stats() == stats

    expect files.scrub() == Findings {}
    expect Device.written == [block]
  }
}

test "with one copy, a bad block of any log is a lost log, and nothing is written" {
  var files = store_photos(log_copies: 1)
  damage = each(curable_faults)
  for block in survey().log_blocks() {
    with Device = WornDevice { disk: Device.disk } {
      Device.spoil(block, damage, at: 9)
      expect files.scrub() == Findings { lost_logs: 1 }
      expect Device.written.is_empty()
    }
  }
}

test "each lost log counts once, and the blocks of those after it are still repaired" {
  var files = store_photos()
  found = survey()
  for place in found.shared_log + found.regions[0] + found.shelves[0] {
    for block in place.blocks() { Device.spoil(block, :unreadable) }
  }

  block = found.shelves[3][0].first
  Device.spoil(block, :wrong_byte)
  expect files.scrub() == Findings { repaired: [block], lost_logs: 3 }
  expect files.size_of("p1") == 100
}

test "a scrub counts a lost shelf, skips its files, and goes on to the others" {
  _ = store_photos()
  found = survey()
  Device.disk.cut_power(0)
  shelf = each(0..4)
  damages = [each(curable_faults), each(curable_faults)]
  place = found.shelves[shelf][each(0, found.shelves[shelf].size - 1)]
  for at, block in place.blocks() { Device.spoil(block, damages[at]) }

  names = found.shelf_of.keys()
  elsewhere = names.first_where(name => found.shelf_of[name] != shelf) else panic("there are four")
  skipped = names.first_where(name => found.shelf_of[name] == shelf) else panic("it has a log")
  for name in [elsewhere, skipped] { Device.disk.corrupt(found.blocks_of[name][0], 0) }

  Device.written.clear()
  var files = FileSystem.mount(1)
  if damages.has(:unreadable) {
    expect files.names() fails :device_failed
  } else {
    expect files.names() fails :damaged
  }

  expect files.scrub() == Findings { lost_logs: 1, damaged_files: [elsewhere] }
  expect Device.written.is_empty()
  expect files.read(elsewhere) fails :damaged
}

test "a copy that takes no write, or that a write doesn't cure, is still bad" {
  var files = store_photos()
  found = survey()
  places = [found.shared_log[0], found.regions[0][0], found.shelves[0][0]]
  turn = each(0..3)
  side = each(0, 1)
  (unwritable, incurable, wrong) = (
    places[turn].blocks()[side],
    places[(turn + 1) % 3].blocks()[1 - side],
    places[(turn + 2) % 3].blocks()[side],
  )

  Device.spoil(unwritable, :dead)
  Device.spoil(incurable, :stays_unreadable)
  Device.disk.corrupt(wrong, 200)
  expect files.scrub()
    == Findings { repaired: [wrong], still_bad: [unwritable, incurable].sorted() }
  expect read_all(edit files) == photos_left()
}

test "a copy that reads back with the wrong bytes is still bad" {
  var files = store_photos()
  block = each(Size(1), survey().log_blocks()[0])
  Device.disk.corrupt(block, 200)
  Device.spoil(block, :drops_writes)
  expect files.scrub() == Findings { still_bad: [block] }
}

test "a scrub checks uncommitted files, and wherever the device dies, says so and harms nothing" {
  set_time_limit(120s)
  var intact = disk_with_photos()
  (found, damage) = (with Device = edit intact { survey() }, each(curable_faults))
  log_block = found.shelves[1][0].first
  for calls in 0..10_000 {
    with Device = WornDevice { disk: intact } {
      var files = FileSystem.mount(1)
      files.write("new", photo(600))
      [new_block] = Device.written else panic("the file has one block, and isn't committed")
      for block in [new_block, found.blocks_of["p1"][0], found.blocks_of["p10"][0]] {
        Device.disk.corrupt(block, 0)
      }

      for block in [1, log_block] { Device.spoil(block, damage) }
      Device.disk.fail_after(calls)
      findings: Findings? = files.scrub() catch :device_failed { none }
      Device.disk.cut_power(calls)
      if findings is none { expect files.read("p2") fails :stopped }

      files = FileSystem.mount(1)
      expect files.names().sorted() == found.shelf_of.keys().sorted()
      again = files.scrub()
      expect again == Findings { repaired: again.repaired, damaged_files: ["p1", "p10"] }
      expect again.repaired.all(block => block == 1 or block == log_block)

      // The first scrub that returns is the first whose calls all succeeded.
      if findings is some(first) {
        expect first == Findings { repaired: [1, log_block], damaged_files: ["new", "p1", "p10"] }
        expect again.repaired.is_empty()
        return
      }
    }
  }

  panic("no scrub finished")
}

test "damaged files are named in byte order, whichever of their blocks is bad" {
  var files = store_photos()
  names: List<Text> = ["", "Z", "a", "a/b", "z", "é", "\u{FF5E}", "\u{1F4F7}"]
  for name in names.reversed() { files.write(name, List.filled(3 * 512, u8(1))) }
  files.commit()
  found = survey()
  for at, name in names {
    Device.spoil(found.blocks_of[name][at % 3], curable_faults[at % 2])
  }

  Device.written.clear()
  expect files.scrub() == Findings { damaged_files: names }
  expect Device.written.is_empty()
}

test "a wrong byte just past a file's end is no damage, but its last byte is" {
  var files = store_a_and_b()
  block = survey().blocks_of["b"][0]
  Device.disk.corrupt(block, 100)
  expect files.read("b") == picture("b", 100)
  expect files.scrub() == Findings {}

  Device.disk.corrupt(block, 99)
  expect files.read("b") fails :damaged
  expect files.scrub() == Findings { damaged_files: ["b"] }
  expect files.size_of("b") == 100
}

test "on a full device, a scrub finds just what any 16 unreadable blocks in a row hold" {
  set_time_limit(480s)
  var files = store_photos()
  for at, name in fill(edit files, "first ", size: 100) {
    if at % 2 == 1 { files.delete(name) }
  }

  fill(edit files, "second ", size: 100)
  files.commit()
  Device.disk.cut_power(0)
  (found, names) = (survey(), files.names())
  bookkeeping = found.log_blocks().sorted()
  var owners = List<Text?>.filled(4000, none)
  for name, blocks in found.blocks_of { owners[blocks[0]] = name }

  for start in 2..=3984 {
    with Device = copy Device.disk {
      for block in start..start + 16 { Device.make_unreadable(block) }
      files = FileSystem.mount(1)
      expect files.names() == names
      expect files.scrub() == Findings {
        repaired: bookkeeping.filter(block => start <= block < start + 16),
        damaged_files: owners[start..start + 16].filter_map(owner => owner).sorted(),
      }

      for name in names { files.delete(name) }
      files.commit()
      expect files.audit().file_blocks == 0
    }
  }
}
