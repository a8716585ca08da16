// Devices on which a copy of the root can't be read.

import random
import ../device { Device }
import ../disk/fixtures { read_blocks }
import ../simulated { SimulatedDevice }
import ../spacelog { FileSystem, Findings }
import ./helpers/changes { cramped_disk, cramped_options, make_changes }
import ./helpers/checks { Files, mount_and_check, read_all }
import ./helpers/devices { Fault, HalfCommit, WornDevice, read_faults }
import ./helpers/photos { blank_disk, picture, store_a_and_b }

with Device = device_with_a()

// Each file holds its own name.
fn files_named(names: [Text]) -> Files { Map.of(names, name => (name, copy name.bytes)) }

fn device_with_a() -> WornDevice {
  var disk = SimulatedDevice.new(1000)
  with Device = edit disk {
    var files = FileSystem.format()
    files.write("a", "a")
    files.commit()
  }

  WornDevice { disk }
}

// The power was cut between the two copies of the commit of "b", and only `newer` was written.
fn device_with_half_of_b(newer: Size) -> WornDevice {
  var device = device_with_a()

  // A commit starts with the copy that the mount found damaged.
  device.disk.corrupt(newer, 30)
  var files = with Device = edit device { FileSystem.mount() }
  expect device.written.take() == [newer]
  with Device = edit device.disk { files.write("b", "b") }
  var half = HalfCommit { roots_left: 1 }
  with Device = edit device, Device = edit half { expect files.commit() fails :device_failed }
  device.disk.cut_power(0)
  expect device.written.take() == [newer]
  device
}

test "a mount opens the intact copy, and writes it durably over the one that can't be read" {
  bad = each(0, 1)
  Device.spoil(bad, :unreadable)
  var files = FileSystem.mount()
  expect files.read("a") == "a".bytes
  expect files.audit() succeeds
  expect Device.written == [bad]

  Device.disk.cut_power(each(0..4))
  Device.disk.corrupt(1 - bad, 30)
  expect mount_and_check() == files_named(["a"])
}

test "a file system goes on working while one copy stays unreadable" {
  Device.spoil(each(0, 1), :stays_unreadable)
  var files = FileSystem.mount()
  files.write("b", "b")
  files.commit()
  expect files.audit() succeeds

  Device.disk.cut_power(0)
  expect mount_and_check() == files_named(["a", "b"])
}

test "a cut-off commit that a mount couldn't read doesn't come back" {
  newer = each(0, 1)
  with Device = device_with_half_of_b(newer) {
    Device.spoil(newer, each(Fault.unreadable, :stays_unreadable))
    var files = FileSystem.mount()
    expect files.names() == ["a"]
    files.write("c", "c")

    Device.disk.cut_power(each(0..4))
    Device.faults.clear()
    expect mount_and_check() == files_named(["a"])
    expect FileSystem.mount().audit() succeeds
  }
}

test "a cut-off commit that a mount showed isn't undone by the older copy that it couldn't read" {
  newer = each(0, 1)
  with Device = device_with_half_of_b(newer) {
    Device.spoil(1 - newer, each(Fault.unreadable, :stays_unreadable))
    var files = FileSystem.mount()
    expect read_all(edit files) == files_named(["a", "b"])

    Device.disk.cut_power(each(0..4))
    Device.faults.clear()
    Device.disk.corrupt(newer, 30)
    expect mount_and_check() == files_named(["a", "b"])
  }
}

test "a power cut at any call of that mount loses nothing that was committed or shown" {
  (newer, bad, calls) = (each(0, 1), each(0, 1), each(0..=7))
  with Device = device_with_half_of_b(newer) {
    Device.spoil(bad, :unreadable)
    Device.disk.fail_after(calls)
    var possible = [files_named(["a"]), files_named(["a", "b"])].list()
    {
      _ = FileSystem.mount()
      possible = [possible[Int(bad != newer)]]
    } catch :device_failed {}

    // The last cut comes after the mount has finished.
    expect calls < 7 or possible.size == 1
    Device.disk.cut_power(each(0..8))
    Device.faults.clear()
    expect possible.has(mount_and_check())
  }
}

test "with an unreadable copy and no intact one, the device has failed, and nothing is written" {
  files = FileSystem.mount()
  bad = each(0, 1)
  Device.spoil(bad, :unreadable)
  Device.spoil(1 - bad, each(Fault.unreadable, :wrong_byte, :blank), at: 30)
  Device.written.clear()
  expect FileSystem.mount() fails :device_failed
  expect files.audit() fails :device_failed
  expect Device.written.is_empty()
}

test "a mount fails while a copy can be neither read nor written, and leaves the other alone" {
  bad = each(0, 1)
  before = read_blocks(1 - bad)
  Device.spoil(bad, :dead)
  expect FileSystem.mount() fails :device_failed
  expect read_blocks(1 - bad) == before and Device.written.is_empty()

  Device.faults.clear()
  expect mount_and_check() == files_named(["a"])
}

test "an audit passes with one unreadable copy, but not with two, and writes nothing" {
  files = FileSystem.mount()
  usage = files.audit()
  bad = each(0, 1)
  Device.spoil(bad, :unreadable)
  expect files.audit() == usage
  Device.spoil(1 - bad, :unreadable)
  expect files.audit() fails :device_failed
  expect Device.written.is_empty()
}

test "if both copies go bad while mounted, committing a change saves the files, but a scrub doesn't"
    with Device = blank_disk() {
  var files = store_a_and_b()
  for block in 0..2 { Device.make_unreadable(block) }
  written = Device.traffic.blocks_written
  expect files.scrub() fails :device_failed
  files.commit()
  expect Device.traffic.blocks_written == written

  files.write("c", picture("c", 5))
  files.commit()
  Device.cut_power(each(0..4))
  files = FileSystem.mount(1)
  expect files.names().sorted() == ["a", "b", "c"]
  expect files.scrub() == Findings {}
}

// What a mount would find if each block that can't be read had a wrong byte instead.
fn found_with_wrong_bytes(device: WornDevice) -> Files? {
  with Device = copy device.disk {
    for block, _ in device.faults { Device.corrupt(block, 0) }
    mount_and_check() catch :damaged | :not_formatted { return none }
  }
}

// Expects a mount to make as much of the roots that can be read as it would of damaged ones.
fn check_mount(take device: WornDevice) {
  expected = found_with_wrong_bytes(device)
  bad = device.faults.keys()
  can_be_mended = not device.faults.values().has(:dead)
  device.written.clear()
  if expected is none or not can_be_mended {
    with Device = edit device { expect FileSystem.mount() fails :device_failed }
    expect device.written.is_empty()
    return
  }

  var files = with Device = edit device { FileSystem.mount() }
  with Device = edit device {
    expect read_all(edit files) == expected
    expect files.audit() succeeds
  }

  if bad.is_empty() { return }

  // The copy that couldn't be read is now enough by itself.
  expect device.written == bad
  device.disk.cut_power(0)
  device.faults.clear()
  device.spoil(1 - bad[0], :unreadable)
  expect found_with_wrong_bytes(device) == expected
}

test "roots that can't be read for a while cost no more than damaged ones, and undo nothing" (
  seed: u32,
) {
  var device = WornDevice { disk: cramped_disk() }
  var rng = random.new(seed)
  var possible = [Files()].list()
  _ = with Device = edit device { FileSystem.format(cramped_options(each(1, 2))) }
  for _ in 0..40 {
    device.faults.clear()
    for root in 0..2 {
      if rng.chance(0.35) { device.spoil(root, read_faults[rng.below(read_faults.size)]) }
    }

    check_mount(device)

    // Half of these fail during the mount.
    device.disk.fail_after(rng.below([8, 150][rng.below(2)]))
    with Device = edit device {
      {
        var files = FileSystem.mount(1)
        shown = read_all(edit files)
        expect possible.has(shown)
        possible = [shown]
        make_changes(edit files, edit rng, 1000, edit possible)
      } catch :device_failed {}
    }

    // The device may come back without a power cut, and so with writes that still aren't durable.
    if rng.chance(0.3) {
      device.disk.fail_after(1_000_000)
    } else {
      device.disk.cut_power(rng.below(1000))
    }

    with Device = copy device.disk { expect possible.has(mount_and_check()) }
  }
}
