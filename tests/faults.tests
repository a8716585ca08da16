import random { Rng }
import ../device { Device }
import ../shared/root
import ../spacelog { FileSystem, Findings, Options }
import ./helpers/changes { cramped_disk, cramped_options, make_changes, reused_names }
import ./helpers/checks { Files, mount_and_check, read_all }
import ./helpers/devices { HalfCommit, Misread, ReadOnly, WornDevice, curable_faults, read_faults }
import ./helpers/survey { survey }

with Device = cramped_disk()

test "a power cut at any call keeps the changes up to some point after the last commit" {
  set_time_limit(120s)
  log_copies = each(1, 2)
  for calls in 0..100_000 {
    var files = FileSystem.format(cramped_options(log_copies), 1)
    var rng = random.new(7)
    var possible = [Files()].list()
    Device.fail_after(calls)
    finished = {
      make_changes(edit files, edit rng, 450, edit possible)
      true
    } catch :device_failed {
      false
    }

    Device.cut_power(calls)
    expect possible.has(mount_and_check())
    if finished {
      expect files.stats().region_logs_condensed > 0 and files.stats().catalog_logs_condensed > 0
      return
    }
  }

  panic("the changes never finished")
}

test "after the device fails for a moment, a file system is either stopped or unharmed" (
  seed: u32,
) {
  var rng = random.new(seed), possible = [Files()].list()
  _ = FileSystem.format(cramped_options(each(1, 2)))
  for _ in 0..12 {
    var files = FileSystem.mount(1)
    Device.fail_after(rng.below(100))
    make_changes(edit files, edit rng, 1000, edit possible) catch :device_failed {}

    // The device works again, so a commit could save a change that was only half made.
    Device.fail_after(1_000_000)
    files.commit() catch :stopped {}
    found = mount_and_check()
    expect possible.has(found)
    possible = [found]
  }
}

test "a file system lives through one failure after another" (seed: u32) {
  var rng = random.new(seed), possible = [Files()].list()
  _ = FileSystem.format(cramped_options(each(1, 2)))
  for _ in 0..12 {
    Device.fail_after(rng.below(200))
    {
      var files = FileSystem.mount(1)
      mounted = read_all(edit files)
      expect possible.has(mounted)
      possible = [mounted]
      make_changes(edit files, edit rng, 1000, edit possible)
    } catch :device_failed {}

    // The device may come back without a power cut, and so with writes that still aren't durable.
    if rng.chance(0.3) { continue }
    Device.cut_power(rng.below(1000))
    found = mount_and_check()
    expect possible.has(found)
    possible = [found]
  }
}

test "a power cut while formatting leaves the old files, an empty file system or none that mounts" {
  var files = FileSystem.format(cramped_options())
  files.write("old", List.filled(2000, u8(1)))
  files.commit()
  Device.fail_after(each(0..8))
  _ = FileSystem.format() catch :device_failed { files }
  Device.cut_power(each(0..8))

  // A first root that's torn has no older copy to fall back on, and so reads as damaged.
  _ = FileSystem.mount() catch :not_formatted | :damaged { return }
  found = mount_and_check()
  expect found.is_empty() or found == Map.of_pairs([("old", List.filled(2000, u8(1)))])
}

test "a power cut while formatting never leaves the old roots over the new logs" {
  var files = FileSystem.format(cramped_options(each(1, 2)))
  var rng = random.new(7)
  var possible = [Files()].list()
  make_changes(edit files, edit rng, 300, edit possible)
  files.commit()
  old_files = read_all(edit files)
  Device.fail_after(each(0..8))
  _ = FileSystem.format(Options { region_blocks: 64 }) catch :device_failed { files }
  Device.cut_power(each(0..8))

  // Whatever mounts has to be whole.
  _ = FileSystem.mount() catch :not_formatted | :damaged { return }
  found = mount_and_check()
  expect found.is_empty() or found == old_files
}

test "a power cut during a mount or a commit spares the only root that isn't damaged" {
  var files = FileSystem.format(cramped_options())
  files.write("kept", "photo")
  files.commit()
  Device.corrupt(each(0, 1), 30)

  Device.fail_after(each(0..12))
  {
    files = FileSystem.mount()
    files.write("new", "photo")
    files.commit()
  } catch :device_failed {}

  Device.cut_power(each(0..30))
  expect mount_and_check().has("kept")
}

test "damage to any block is reported, or else changes nothing" {
  log_copies = each(1, 2)
  var files = FileSystem.format(cramped_options(log_copies))
  var rng = random.new(7)
  var possible = [Files()].list()
  make_changes(edit files, edit rng, 300, edit possible)
  files.commit()
  expected = read_all(edit files)

  var reported = 0
  for block in 0..700 {
    Device.corrupt(block, 0)
    {
      found = mount_and_check()
      expect found == expected
    } catch :damaged {
      reported += 1
    }

    // The mount has put a root right, and corrupting any other block again restores it.
    if block >= root.copies { Device.corrupt(block, 0) }
  }

  // A root has a second copy, as a log may, and an empty file's block holds nothing.
  mirrored = if log_copies == 2 { files.audit().bookkeeping_blocks } else { 2 }
  harmless = mirrored + expected.count((_, bytes) => bytes.is_empty())
  expect reported == 700 - files.audit().free_blocks - harmless
}

test "damage after the shelves have been searched gives no wrong answer, and an audit finds it" {
  var files = FileSystem.format(cramped_options()), rng = random.new(7), possible = [Files()].list()
  make_changes(edit files, edit rng, 300, edit possible)
  files.commit()
  expected = read_all(edit files)

  var found_by_audit = 0
  for block in 0..700 {
    Device.corrupt(block, 0)
    for name, bytes in expected {
      found = files.read(name) catch :damaged { continue }
      expect found == bytes
    }

    _ = files.audit() catch :damaged { found_by_audit += 1 }
    Device.corrupt(block, 0)
  }

  // Each root has a second copy.
  expect found_by_audit == files.audit().bookkeeping_blocks - 2
}

test "an audit finds damage to the shared log, which would fail the next mount" {
  var files = FileSystem.format(cramped_options())
  files.write("a long name".repeat(20), "photo")
  files.commit()

  // The shared log has one full block, and the rest of it is in the roots.
  for block in each([5].list(), [0, 1]) { Device.corrupt(block, 100) }
  expect FileSystem.mount() fails :damaged
  expect files.audit() fails :damaged
}

test "damage to a root after a power cut at any call never undoes a commit unnoticed" {
  set_time_limit(120s)
  log_copies = each(1, 2)
  for calls in 0..400 {
    var disk = cramped_disk(), possible = [Files()].list()
    var files = with Device = edit disk { FileSystem.format(cramped_options(log_copies), 1) }
    var rng = random.new(7)
    disk.fail_after(calls)
    with Device = edit disk {
      make_changes(edit files, edit rng, 450, edit possible) catch :device_failed {}
    }

    disk.cut_power(calls)
    for root in 0..2 {
      // This is :damaged if the power cut tore the other copy.
      with Device = copy disk {
        Device.corrupt(root, 30)
        expect possible.has(mount_and_check() catch :damaged { continue })
      }

      // Nor does it take back what a mount has shown.
      with Device = copy disk {
        shown = mount_and_check()
        Device.cut_power(calls + 1)
        Device.corrupt(root, 30)
        expect shown == (mount_and_check() catch :damaged { continue })
      }
    }
  }
}

// Expects the files that can be read to be as they were in one of the possible states. Deletes the
// others, and returns what's left.
fn salvage(possible: [Files]) -> Files {
  var files = FileSystem.mount(), fitting = copy possible, left = Files()
  for number in 0..reused_names {
    name = "photo {number}"
    if files.size_of(name) is not none {
      left[name] = files.read(name) catch :damaged {
        fitting.retain(state => state.has(name))
        files.delete(name)
        continue
      }
    }

    fitting.retain(state => state.get(name) == left.get(name))
    expect not fitting.is_empty()
  }

  expect not fitting.is_empty()
  files.commit()
  left
}

// Favors the roots and the first region, which has most of the logs.
fn any_block(edit rng: Rng) -> Size { rng.below([2, 100, 700][rng.below(3)]) }

test "a device that's damaged and cut off again and again gives no wrong answer" (seed: u32) {
  log_copies = each(1, 2)
  var rng = random.new(seed), possible = [Files()].list()
  _ = FileSystem.format(cramped_options(log_copies))
  for _ in 0..25 {
    Device.fail_after(rng.below(300))
    {
      var files = FileSystem.mount(1)
      loop {
        make_changes(edit files, edit rng, 10, edit possible)
        if rng.chance(0.1) { Device.corrupt(any_block(edit rng), rng.below(256)) }
      }
    } catch :device_failed | :damaged {}

    Device.cut_power(rng.below(1000))
    if rng.chance(0.5) { Device.corrupt(any_block(edit rng), rng.below(256)) }
    left = salvage(possible) catch :damaged {
      _ = FileSystem.format(cramped_options(log_copies))
      Files()
    }

    possible = [left]
  }
}

// Whether the device would mount after a restart, and every log could then be replayed.
fn has_intact_logs() -> Bool {
  {
    files = FileSystem.mount()
    for region in 0..files.region_count() { _ = files.free_extents(region) }
    _ = files.names()
    true
  } catch :damaged {
    false
  }
}

test "an audit passes just when a restart would find every log intact" (seed: u32) {
  var files = FileSystem.format(cramped_options(each(1, 2)))
  var rng = random.new(seed)
  var possible = [Files()].list()
  make_changes(edit files, edit rng, rng.below(300), edit possible)
  for _ in 0..40 {
    damage = List.filled_by(1 + rng.below(3), _ => (any_block(edit rng), rng.below(256)))
    for (block, at) in damage { Device.corrupt(block, at) }
    before = Device.traffic
    passes = {
      _ = files.audit()
      true
    } catch :damaged {
      false
    }

    expect Device.traffic.blocks_written == before.blocks_written
    expect passes == with Device = ReadOnly {} { has_intact_logs() }

    // Corrupting a byte again restores it.
    for (block, at) in damage { Device.corrupt(block, at) }
  }
}

test "a block that can't be read is reported as that, unless it's free or has a second copy"
    with Device = WornDevice { disk: cramped_disk() } {
  log_copies = each(1, 2)
  var files = FileSystem.format(cramped_options(log_copies))
  var rng = random.new(7)
  var possible = [Files()].list()
  make_changes(edit files, edit rng, 300, edit possible)
  files.commit()
  (expected, usage) = (read_all(edit files), files.audit())

  var reported = 0, found_by_audit = 0
  for block in 0..700 {
    Device.faults.clear()
    Device.spoil(block, :stays_unreadable)
    _ = files.audit() catch :device_failed { found_by_audit += 1 }
    {
      found = mount_and_check()
      expect found == expected
    } catch :device_failed {
      reported += 1
    }
  }

  mirrored = if log_copies == 2 { usage.bookkeeping_blocks } else { 2 }
  expect reported == 700 - usage.free_blocks - mirrored
  expect found_by_audit == usage.bookkeeping_blocks - mirrored
}

// What a mount would find if each block that can't be read had a wrong byte instead.
fn found_with_wrong_bytes(device: WornDevice) -> Files? {
  with Device = copy device.disk {
    for block, _ in device.faults { Device.corrupt(block, 0) }
    mount_and_check() catch :damaged | :not_formatted { return none }
  }
}

// Expects a mount to make as much of the roots that can be read as it would of damaged ones.
fn check_mount(take device: WornDevice) {
  expected = found_with_wrong_bytes(device)
  bad = device.faults.keys()
  can_be_mended = not device.faults.values().has(:dead)
  device.written.clear()
  if expected is none or not can_be_mended {
    with Device = edit device { expect FileSystem.mount() fails :device_failed }
    expect device.written.is_empty()
    return
  }

  var files = with Device = edit device { FileSystem.mount() }
  with Device = edit device {
    expect read_all(edit files) == expected
    expect files.audit() succeeds
  }

  if bad.is_empty() { return }

  // The copy that couldn't be read is now enough by itself.
  expect device.written == bad
  device.disk.cut_power(0)
  device.faults.clear()
  device.spoil(1 - bad[0], :unreadable)
  expect found_with_wrong_bytes(device) == expected
}

test "roots that can't be read for a while cost no more than damaged ones, and undo nothing" (
  seed: u32,
) {
  var device = WornDevice { disk: cramped_disk() }
  var rng = random.new(seed)
  var possible = [Files()].list()
  _ = with Device = edit device { FileSystem.format(cramped_options(each(1, 2))) }
  for _ in 0..40 {
    device.faults.clear()
    for root in 0..2 {
      if rng.chance(0.35) { device.spoil(root, read_faults[rng.below(read_faults.size)]) }
    }

    check_mount(device)

    // Half of these fail during the mount.
    device.disk.fail_after(rng.below([8, 150][rng.below(2)]))
    with Device = edit device {
      {
        var files = FileSystem.mount(1)
        shown = read_all(edit files)
        expect possible.has(shown)
        possible = [shown]
        make_changes(edit files, edit rng, 1000, edit possible)
      } catch :device_failed {}
    }

    // The device may come back without a power cut, and so with writes that still aren't durable.
    if rng.chance(0.3) {
      device.disk.fail_after(1_000_000)
    } else {
      device.disk.cut_power(rng.below(1000))
    }

    with Device = copy device.disk { expect possible.has(mount_and_check()) }
  }
}

test "a root that reads wrong once costs no commit, even if it then refuses writes" (seed: u32) {
  set_time_limit(120s)
  var rng = random.new(seed), disk = cramped_disk()
  var possible = [Files()].list()
  _ = with Device = edit disk { FileSystem.format(cramped_options(each(1, 2))) }
  for _ in 0..20 {
    // Most rounds end with a commit that only one copy has.
    var cut = HalfCommit { roots_left: 1 + 2 * rng.below(3) }
    with Device = edit disk {
      var files = FileSystem.mount(1)
      possible = [read_all(edit files)]
      with Device = edit cut {
        make_changes(edit files, edit rng, 30, edit possible) catch :device_failed {}
      }
    }

    disk.cut_power(rng.below(1000))
    (bad, refuses) = (rng.below(2), rng.chance(0.5))
    var device = WornDevice { disk }, misread = Misread { block: bad, at: rng.below(256) }
    if refuses { device.spoil(bad, :refuses_writes) }
    var files = with Device = edit device, Device = edit misread { FileSystem.mount(1) }
    shown = with Device = edit device { read_all(edit files) }
    expect possible.has(shown)

    // The copy may take writes again, and the device may die during any change.
    if rng.chance(0.5) { device.faults.clear() }
    device.disk.fail_after(rng.below(1 << rng.below(8)))
    var later = [shown].list()
    with Device = edit device {
      make_changes(edit files, edit rng, 30, edit later) catch :device_failed {}
    }

    // If the mount couldn't write over that copy, its commit may come back until a change is made.
    if refuses and device.written.all(block => block == bad) { later.append(possible) }
    disk = device.disk
    disk.cut_power(rng.below(1000))
    expect later.has(with Device = copy disk { mount_and_check() })
  }
}

test "scrubs that are cut off harm nothing, and one that finishes leaves every copy intact" (
  seed: u32,
) {
  var device = WornDevice { disk: cramped_disk() }, rng = random.new(seed)
  var possible = [Files()].list()
  _ = with Device = edit device { FileSystem.format(cramped_options(2)) }
  for _ in 0..6 {
    // The files are changed, and then one copy of about half of the bookkeeping goes bad.
    var files = with Device = edit device { FileSystem.mount(1) }, bad = List<Size>()
    with Device = edit device {
      make_changes(edit files, edit rng, rng.below(80), edit possible)
    }

    places =
      [root.place].list() + (with Device = edit device { survey() }).logs().flat_map(log => log)
    for place in places {
      if rng.chance(0.5) { bad.push(place.blocks()[rng.below(2)]) }
    }

    for block in bad { device.spoil(block, curable_faults[rng.below(2)]) }
    while rng.chance(0.6) {
      device.disk.fail_after(rng.below(5 * places.size))
      with Device = edit device {
        _ = files.scrub() catch :device_failed { Findings {} }
      }

      device.disk.cut_power(rng.below(1000))
      files = with Device = edit device { FileSystem.mount(1) }
    }

    findings = with Device = edit device { files.scrub() }
    expect findings == Findings { repaired: findings.repaired.filter(block => bad.has(block)) }
    device.disk.cut_power(rng.below(1000))
    found = with Device = edit device { mount_and_check() }
    expect possible.has(found)
    possible = [found]

    // Either copy of each block is now enough by itself.
    for side in 0..2 {
      with Device = copy device {
        for place in places { Device.spoil(place.blocks()[side], :unreadable) }
        expect mount_and_check() == found
      }
    }
  }
}
