// Devices with a free block that's bad, which a commit may take for a log.

import random { Rng }
import ../device { Device }
import ../simulated { SimulatedDevice }
import ../spacelog { FileSystem, Findings, Options }
import ./helpers/changes { make_changes }
import ./helpers/checks { Files, read_all }
import ./helpers/devices { Cache, Fault, WornDevice }
import ./helpers/photos { blank_disk, photo, picture, store_a_and_b }
import ./helpers/survey { survey }

with Device = WornDevice { disk: blank_disk() }

fn store_small_files(count: Int, log_copies: Int) -> FileSystem {
  var files = FileSystem.format(Options { log_copies })
  for number in 0..count { files.write("p{number}", photo(number)) }
  files.commit()
  files
}

test "deleting the file that a scrub names loses no other" {
  set_time_limit(120s)
  (count, log_copies) = (each(1000..1100), each(1, 2))
  var files = store_small_files(count, log_copies), deleted = 0
  bad = survey().blocks_of["p0"][0]
  Device.spoil(bad, :stays_unreadable)
  expect files.scrub() == Findings { damaged_files: ["p0"] }
  {
    for end in [1, 21] {
      for number in deleted..end { files.delete("p{number}") }
      files.commit()
      deleted = end
    }
  } catch :device_failed {
    expect log_copies == 1
  }

  files = FileSystem.mount()
  if deleted == 0 and files.size_of("p0") is not none { files.delete("p0") }
  found = read_all(edit files)
  for number in 0..count {
    if number < deleted {
      expect not found.has("p{number}")
    } else if number > 20 or found.has("p{number}") {
      expect found.get("p{number}") == photo(number)
    }
  }
}

// No file is replaced, since a bad block may cost the old version as well as the new.
fn mount_change_and_commit(take rng: Rng, count: Int, edit possible: List<Files>) {
  var files = FileSystem.mount(1)
  make_changes(edit files, edit rng, count, edit possible, names: :fresh)
  files.commit()
  possible = [possible[possible.size - 1]]
}

// Mounts, and expects one of the possible states, with just the file on the bad block damaged.
fn check_all_but(bad: Size, possible: [Files]) {
  var files = FileSystem.mount(1)
  expect files.audit() succeeds
  names = files.names().sorted()
  expected = possible.first_where(state => state.keys().sorted() == names)
    else panic("these files were never committed")
  for name, blocks in survey().blocks_of {
    if not blocks.has(bad) { expect files.read(name) == expected[name] }
  }
}

const lasting_faults: List<Fault> = [:garbled, :drops_writes, :refuses_writes, :stays_unreadable]

test "no free block that's bad in any way costs a file that was committed earlier" (seed: u32) {
  set_time_limit(120s)
  var rng = random.new(seed), before = [Files()].list()
  var start = WornDevice { disk: SimulatedDevice.new(900, block_size: 256) }
  options = Options { region_blocks: 128, log_copies: each(1, 2) }
  free = with Device = edit start {
    _ = FileSystem.format(options)
    mount_change_and_commit(random.new(rng.below(1 << 32)), rng.below(100), edit before)
    files = FileSystem.mount()
    List.filled_by(files.region_count(), region => files.free_extents(region)).flat_map(all => all)
  }

  // Each free block that the changes would write goes bad in turn.
  start.written.clear()
  (changes, has_cache) = (random.new(rng.below(1 << 32)), rng.chance(0.5))
  var healthy = copy start, after = copy before
  with Device = edit healthy { mount_change_and_commit(changes, 15, edit after) }
  for bad in Set.of(healthy.written) {
    if not free.any(extent => extent.start <= bad < extent.end()) { continue }

    var device = copy start, cache = Cache { is_on: has_cache }, possible = copy before
    fault = lasting_faults[rng.below(lasting_faults.size)]
    device.spoil(bad, fault)
    with Device = edit device, Device = edit cache {
      mount_change_and_commit(changes, 15, edit possible) catch :device_failed {
        expect options.log_copies == 1 or fault == :refuses_writes
      }
    }

    device.disk.cut_power(bad)
    with Device = edit device { check_all_but(bad, possible) }
  }
}

// README.md gives this as the way out.
test "commits that keep failing on a bad block work again once a file has taken it" {
  var files = store_small_files(1016, log_copies: 1)
  bad = survey().blocks_of["p0"][0]
  Device.spoil(bad, :stays_unreadable)
  files.delete("p0")
  files.commit()
  for _ in 0..2 {
    for number in 1..=100 { files.delete("p{number}") }
    expect files.commit() fails :device_failed
    expect files.read("p500") fails :stopped
    files = FileSystem.mount()
  }

  for number in 0..20 {
    files.write("plug {number}", photo(number))
    _ = files.read("plug {number}") catch :device_failed { break }
  }

  for number in 1..1016 { files.delete("p{number}") }
  files.commit()
  findings = FileSystem.mount().scrub()
  expect findings.lost_logs == 0 and findings.damaged_files.size == 1
}

test "a file isn't read back, so replacing it onto a bad free block loses it, and no other" {
  var files = store_a_and_b()
  files.write("x", picture("x", 100))
  files.commit()
  bad = survey().blocks_of["x"][0]
  files.delete("x")
  files.commit()

  Device.spoil(bad, :stays_unreadable)
  files.write("b", picture("another", 100))
  files.commit()
  expect survey().blocks_of["b"] == [bad]
  files = FileSystem.mount(1)
  expect files.read("b") fails :device_failed
  expect files.read("a") == picture("a", 1300)
  expect files.scrub() == Findings { damaged_files: ["b"] }
  expect files.audit() succeeds
}
