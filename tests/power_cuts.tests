// Devices that fail or lose power, during changes and during a format.

import random
import ../device { Device }
import ../spacelog { FileSystem, Options }
import ./helpers/changes { cramped_disk, cramped_options, make_changes, store_random_files }
import ./helpers/checks { Files, mount_and_check, read_all }

with Device = cramped_disk()

test "a power cut at any call keeps the changes up to some point after the last commit" {
  set_time_limit(120s)
  log_copies = each(1, 2)
  for calls in 0..100_000 {
    var files = FileSystem.format(cramped_options(log_copies), 1)
    var rng = random.new(7)
    var possible = [Files()].list()
    Device.fail_after(calls)
    finished = {
      make_changes(edit files, edit rng, 450, edit possible)
      true
    } catch :device_failed {
      false
    }

    Device.cut_power(calls)
    expect possible.has(mount_and_check())
    if finished {
      expect files.stats().region_logs_condensed > 0 and files.stats().catalog_logs_condensed > 0
      return
    }
  }

  panic("the changes never finished")
}

test "after the device fails for a moment, a file system is either stopped or unharmed" (
  seed: u32,
) {
  var rng = random.new(seed), possible = [Files()].list()
  _ = FileSystem.format(cramped_options(each(1, 2)))
  for _ in 0..12 {
    var files = FileSystem.mount(1)
    Device.fail_after(rng.below(100))
    make_changes(edit files, edit rng, 1000, edit possible) catch :device_failed {}

    // The device works again, so a commit could save a change that was only half made.
    Device.fail_after(1_000_000)
    files.commit() catch :stopped {}
    found = mount_and_check()
    expect possible.has(found)
    possible = [found]
  }
}

test "a file system lives through one failure after another" (seed: u32) {
  var rng = random.new(seed), possible = [Files()].list()
  _ = FileSystem.format(cramped_options(each(1, 2)))
  for _ in 0..12 {
    Device.fail_after(rng.below(200))
    {
      var files = FileSystem.mount(1)
      mounted = read_all(edit files)
      expect possible.has(mounted)
      possible = [mounted]
      make_changes(edit files, edit rng, 1000, edit possible)
    } catch :device_failed {}

    // The device may come back without a power cut, and so with writes that still aren't durable.
    if rng.chance(0.3) { continue }
    Device.cut_power(rng.below(1000))
    found = mount_and_check()
    expect possible.has(found)
    possible = [found]
  }
}

test "a power cut while formatting leaves the old files, an empty file system or none that mounts" {
  var files = FileSystem.format(cramped_options())
  files.write("old", List.filled(2000, u8(1)))
  files.commit()
  Device.fail_after(each(0..8))
  _ = FileSystem.format() catch :device_failed { files }
  Device.cut_power(each(0..8))

  // A first root that's torn has no older copy to fall back on, and so reads as damaged.
  _ = FileSystem.mount() catch :not_formatted | :damaged { return }
  found = mount_and_check()
  expect found.is_empty() or found == Map.of_pairs([("old", List.filled(2000, u8(1)))])
}

test "a power cut while formatting never leaves the old roots over the new logs" {
  var files = store_random_files(each(1, 2))
  old_files = read_all(edit files)
  Device.fail_after(each(0..8))
  _ = FileSystem.format(Options { region_blocks: 64 }) catch :device_failed { files }
  Device.cut_power(each(0..8))

  // Whatever mounts has to be whole.
  _ = FileSystem.mount() catch :not_formatted | :damaged { return }
  found = mount_and_check()
  expect found.is_empty() or found == old_files
}
