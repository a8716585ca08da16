import random { Rng }
import ../device { Device }
import ../shared/root
import ../spacelog { FileSystem, Options }
import ./helpers/changes { cramped_disk, cramped_options, make_changes, reused_names }
import ./helpers/checks { Files, mount_and_check, read_all }
import ./helpers/devices { ReadOnly, WornDevice }

with Device = cramped_disk()

test "a power cut at any call keeps the changes up to some point after the last commit" {
  set_time_limit(120s)
  log_copies = each(1, 2)
  for calls in 0..100_000 {
    var files = FileSystem.format(cramped_options(log_copies), 1)
    var rng = random.new(7)
    var possible = [Files()].list()
    Device.fail_after(calls)
    finished = {
      make_changes(edit files, edit rng, 450, edit possible)
      true
    } catch :device_failed {
      false
    }

    Device.cut_power(calls)
    expect possible.has(mount_and_check())
    if finished {
      expect files.stats().region_logs_condensed > 0 and files.stats().catalog_logs_condensed > 0
      return
    }
  }

  panic("the changes never finished")
}

test "after the device fails for a moment, a file system is either stopped or unharmed" (
  seed: u32,
) {
  var rng = random.new(seed), possible = [Files()].list()
  _ = FileSystem.format(cramped_options(each(1, 2)))
  for _ in 0..12 {
    var files = FileSystem.mount(1)
    Device.fail_after(rng.below(100))
    make_changes(edit files, edit rng, 1000, edit possible) catch :device_failed {}

    // The device works again, so a commit could save a change that was only half made.
    Device.fail_after(1_000_000)
    files.commit() catch :stopped {}
    found = mount_and_check()
    expect possible.has(found)
    possible = [found]
  }
}

test "a file system lives through one failure after another" (seed: u32) {
  var rng = random.new(seed), possible = [Files()].list()
  _ = FileSystem.format(cramped_options(each(1, 2)))
  for _ in 0..12 {
    Device.fail_after(rng.below(200))
    {
      var files = FileSystem.mount(1)
      mounted = read_all(edit files)
      expect possible.has(mounted)
      possible = [mounted]
      make_changes(edit files, edit rng, 1000, edit possible)
    } catch :device_failed {}

    // The device may come back without a power cut, and so with writes that still aren't durable.
    if rng.chance(0.3) { continue }
    Device.cut_power(rng.below(1000))
    found = mount_and_check()
    expect possible.has(found)
    possible = [found]
  }
}

test "a power cut while formatting leaves the old files, an empty file system or none that mounts" {
  var files = FileSystem.format(cramped_options())
  files.write("old", List.filled(2000, u8(1)))
  files.commit()
  Device.fail_after(each(0..8))
  _ = FileSystem.format() catch :device_failed { files }
  Device.cut_power(each(0..8))

  // A first root that's torn has no older copy to fall back on, and so reads as damaged.
  _ = FileSystem.mount() catch :not_formatted | :damaged { return }
  found = mount_and_check()
  expect found.is_empty() or found == Map.of_pairs([("old", List.filled(2000, u8(1)))])
}

test "a power cut while formatting never leaves the old roots over the new logs" {
  var files = FileSystem.format(cramped_options(each(1, 2)))
  var rng = random.new(7)
  var possible = [Files()].list()
  make_changes(edit files, edit rng, 300, edit possible)
  files.commit()
  old_files = read_all(edit files)
  Device.fail_after(each(0..8))
  _ = FileSystem.format(Options { region_blocks: 64 }) catch :device_failed { files }
  Device.cut_power(each(0..8))

  // Whatever mounts has to be whole.
  _ = FileSystem.mount() catch :not_formatted | :damaged { return }
  found = mount_and_check()
  expect found.is_empty() or found == old_files
}

test "damage to any block is reported, or else changes nothing" {
  log_copies = each(1, 2)
  var files = FileSystem.format(cramped_options(log_copies))
  var rng = random.new(7)
  var possible = [Files()].list()
  make_changes(edit files, edit rng, 300, edit possible)
  files.commit()
  expected = read_all(edit files)

  var reported = 0
  for block in 0..700 {
    Device.corrupt(block, 0)
    {
      found = mount_and_check()
      expect found == expected
    } catch :damaged {
      reported += 1
    }

    // The mount has put a root right, and corrupting any other block again restores it.
    if block >= root.copies { Device.corrupt(block, 0) }
  }

  // A root has a second copy, as a log may, and an empty file's block holds nothing.
  mirrored = if log_copies == 2 { files.audit().bookkeeping_blocks } else { 2 }
  harmless = mirrored + expected.count((_, bytes) => bytes.is_empty())
  expect reported == 700 - files.audit().free_blocks - harmless
}

test "damage after the shelves have been searched gives no wrong answer, and an audit finds it" {
  var files = FileSystem.format(cramped_options()), rng = random.new(7), possible = [Files()].list()
  make_changes(edit files, edit rng, 300, edit possible)
  files.commit()
  expected = read_all(edit files)

  var found_by_audit = 0
  for block in 0..700 {
    Device.corrupt(block, 0)
    for name, bytes in expected {
      found = files.read(name) catch :damaged { continue }
      expect found == bytes
    }

    _ = files.audit() catch :damaged { found_by_audit += 1 }
    Device.corrupt(block, 0)
  }

  // Each root has a second copy.
  expect found_by_audit == files.audit().bookkeeping_blocks - 2
}

test "an audit finds damage to the shared log, which would fail the next mount" {
  var files = FileSystem.format(cramped_options())
  files.write("a long name".repeat(20), "photo")
  files.commit()

  // The shared log has one full block, and the rest of it is in the roots.
  for block in each([5].list(), [0, 1]) { Device.corrupt(block, 100) }
  expect FileSystem.mount() fails :damaged
  expect files.audit() fails :damaged
}

// Expects the files that can be read to be as they were in one of the possible states. Deletes the
// others, and returns what's left.
fn salvage(possible: [Files]) -> Files {
  var files = FileSystem.mount(), fitting = copy possible, left = Files()
  for number in 0..reused_names {
    name = "photo {number}"
    if files.size_of(name) is not none {
      left[name] = files.read(name) catch :damaged {
        fitting.retain(state => state.has(name))
        files.delete(name)
        continue
      }
    }

    fitting.retain(state => state.get(name) == left.get(name))
    expect not fitting.is_empty()
  }

  expect not fitting.is_empty()
  files.commit()
  left
}

// Favors the roots and the first region, which has most of the logs.
fn any_block(edit rng: Rng) -> Size { rng.below([2, 100, 700][rng.below(3)]) }

test "a device that's damaged and cut off again and again gives no wrong answer" (seed: u32) {
  log_copies = each(1, 2)
  var rng = random.new(seed), possible = [Files()].list()
  _ = FileSystem.format(cramped_options(log_copies))
  for _ in 0..25 {
    Device.fail_after(rng.below(300))
    {
      var files = FileSystem.mount(1)
      loop {
        make_changes(edit files, edit rng, 10, edit possible)
        if rng.chance(0.1) { Device.corrupt(any_block(edit rng), rng.below(256)) }
      }
    } catch :device_failed | :damaged {}

    Device.cut_power(rng.below(1000))
    if rng.chance(0.5) { Device.corrupt(any_block(edit rng), rng.below(256)) }
    left = salvage(possible) catch :damaged {
      _ = FileSystem.format(cramped_options(log_copies))
      Files()
    }

    possible = [left]
  }
}

// Whether the device would mount after a restart, and every log could then be replayed.
fn has_intact_logs() -> Bool {
  {
    files = FileSystem.mount()
    for region in 0..files.region_count() { _ = files.free_extents(region) }
    _ = files.names()
    true
  } catch :damaged {
    false
  }
}

test "an audit passes just when a restart would find every log intact" (seed: u32) {
  var files = FileSystem.format(cramped_options(each(1, 2)))
  var rng = random.new(seed)
  var possible = [Files()].list()
  make_changes(edit files, edit rng, rng.below(300), edit possible)
  for _ in 0..40 {
    damage = List.filled_by(1 + rng.below(3), _ => (any_block(edit rng), rng.below(256)))
    for (block, at) in damage { Device.corrupt(block, at) }
    before = Device.traffic
    passes = {
      _ = files.audit()
      true
    } catch :damaged {
      false
    }

    expect Device.traffic.blocks_written == before.blocks_written
    expect passes == with Device = ReadOnly {} { has_intact_logs() }

    // Corrupting a byte again restores it.
    for (block, at) in damage { Device.corrupt(block, at) }
  }
}

test "a block that can't be read is reported as that, unless it's free or has a second copy"
    with Device = WornDevice { disk: cramped_disk() } {
  log_copies = each(1, 2)
  var files = FileSystem.format(cramped_options(log_copies))
  var rng = random.new(7)
  var possible = [Files()].list()
  make_changes(edit files, edit rng, 300, edit possible)
  files.commit()
  (expected, usage) = (read_all(edit files), files.audit())

  var reported = 0, found_by_audit = 0
  for block in 0..700 {
    Device.faults.clear()
    Device.spoil(block, :stays_unreadable)
    _ = files.audit() catch :device_failed { found_by_audit += 1 }
    {
      found = mount_and_check()
      expect found == expected
    } catch :device_failed {
      reported += 1
    }
  }

  mirrored = if log_copies == 2 { usage.bookkeeping_blocks } else { 2 }
  expect reported == 700 - usage.free_blocks - mirrored
  expect found_by_audit == usage.bookkeeping_blocks - mirrored
}
