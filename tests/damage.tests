// Devices on which any block may have wrong bytes or be unreadable.

import random
import ../device { Device }
import ../shared/root
import ../spacelog { FileSystem }
import ./helpers/changes {
  any_block, cramped_disk, cramped_options, make_changes, reused_names, store_random_files,
}
import ./helpers/checks { Files, mount_and_check, read_all }
import ./helpers/devices { WornDevice }

with Device = cramped_disk()

test "damage to any block is reported, or else changes nothing" {
  log_copies = each(1, 2)
  var files = store_random_files(log_copies)
  expected = read_all(edit files)

  var reported = 0
  for block in 0..700 {
    Device.corrupt(block, 0)
    {
      found = mount_and_check()
      expect found == expected
    } catch :damaged {
      reported += 1
    }

    // The mount has put a root right, and corrupting any other block again restores it.
    if block >= root.copies { Device.corrupt(block, 0) }
  }

  // A root has a second copy, as a log may, and an empty file's block holds nothing.
  mirrored = if log_copies == 2 { files.audit().bookkeeping_blocks } else { 2 }
  harmless = mirrored + expected.count((_, bytes) => bytes.is_empty())
  expect reported == 700 - files.audit().free_blocks - harmless
}

test "a block that can't be read is reported as that, unless it's free or has a second copy"
    with Device = WornDevice { disk: cramped_disk() } {
  log_copies = each(1, 2)
  var files = store_random_files(log_copies)
  (expected, usage) = (read_all(edit files), files.audit())

  var reported = 0, found_by_audit = 0
  for block in 0..700 {
    Device.faults.clear()
    Device.spoil(block, :stays_unreadable)
    _ = files.audit() catch :device_failed { found_by_audit += 1 }
    {
      found = mount_and_check()
      expect found == expected
    } catch :device_failed {
      reported += 1
    }
  }

  mirrored = if log_copies == 2 { usage.bookkeeping_blocks } else { 2 }
  expect reported == 700 - usage.free_blocks - mirrored
  expect found_by_audit == usage.bookkeeping_blocks - mirrored
}

// Expects the files that can be read to be as they were in one of the possible states. Deletes the
// others, and returns what's left.
fn salvage(possible: [Files]) -> Files {
  var files = FileSystem.mount(), fitting = copy possible, left = Files()
  for number in 0..reused_names {
    name = "photo {number}"
    if files.size_of(name) is not none {
      left[name] = files.read(name) catch :damaged {
        fitting.retain(state => state.has(name))
        files.delete(name)
        continue
      }
    }

    fitting.retain(state => state.get(name) == left.get(name))
    expect not fitting.is_empty()
  }

  expect not fitting.is_empty()
  files.commit()
  left
}

test "a device that's damaged and cut off again and again gives no wrong answer" (seed: u32) {
  log_copies = each(1, 2)
  var rng = random.new(seed), possible = [Files()].list()
  _ = FileSystem.format(cramped_options(log_copies))
  for _ in 0..25 {
    Device.fail_after(rng.below(300))
    {
      var files = FileSystem.mount(1)
      loop {
        make_changes(edit files, edit rng, 10, edit possible)
        if rng.chance(0.1) { Device.corrupt(any_block(edit rng), rng.below(256)) }
      }
    } catch :device_failed | :damaged {}

    Device.cut_power(rng.below(1000))
    if rng.chance(0.5) { Device.corrupt(any_block(edit rng), rng.below(256)) }
    left = salvage(possible) catch :damaged {
      _ = FileSystem.format(cramped_options(log_copies))
      Files()
    }

    possible = [left]
  }
}
