// What an audit finds on a damaged device.

import random
import ../device { Device }
import ../spacelog { FileSystem }
import ./helpers/changes {
  any_block, cramped_disk, cramped_options, make_changes, store_random_files,
}
import ./helpers/checks { Files, read_all }
import ./helpers/devices { ReadOnly }

with Device = cramped_disk()

test "damage after the shelves have been searched gives no wrong answer, and an audit finds it" {
  var files = store_random_files()
  expected = read_all(edit files)

  var found_by_audit = 0
  for block in 0..700 {
    Device.corrupt(block, 0)
    for name, bytes in expected {
      found = files.read(name) catch :damaged { continue }
      expect found == bytes
    }

    _ = files.audit() catch :damaged { found_by_audit += 1 }
    Device.corrupt(block, 0)
  }

  // Each root has a second copy.
  expect found_by_audit == files.audit().bookkeeping_blocks - 2
}

test "an audit finds damage to the shared log, which would fail the next mount" {
  var files = FileSystem.format(cramped_options())
  files.write("a long name".repeat(20), "photo")
  files.commit()

  // The shared log has one full block, and the rest of it is in the roots.
  for block in each([5].list(), [0, 1]) { Device.corrupt(block, 100) }
  expect FileSystem.mount() fails :damaged
  expect files.audit() fails :damaged
}

// Whether the device would mount after a restart, and every log could then be replayed.
fn has_intact_logs() -> Bool {
  {
    files = FileSystem.mount()
    for region in 0..files.region_count() { _ = files.free_extents(region) }
    _ = files.names()
    true
  } catch :damaged {
    false
  }
}

test "an audit passes just when a restart would find every log intact" (seed: u32) {
  var files = FileSystem.format(cramped_options(each(1, 2)))
  var rng = random.new(seed)
  var possible = [Files()].list()
  make_changes(edit files, edit rng, rng.below(300), edit possible)
  for _ in 0..40 {
    damage = List.filled_by(1 + rng.below(3), _ => (any_block(edit rng), rng.below(256)))
    for (block, at) in damage { Device.corrupt(block, at) }
    before = Device.traffic
    passes = {
      _ = files.audit()
      true
    } catch :damaged {
      false
    }

    expect Device.traffic.blocks_written == before.blocks_written
    expect passes == with Device = ReadOnly {} { has_intact_logs() }

    // Corrupting a byte again restores it.
    for (block, at) in damage { Device.corrupt(block, at) }
  }
}
