// Devices on which a copy of the root reads with wrong bytes.

import random
import ../device { Device }
import ../spacelog { FileSystem, Findings }
import ./helpers/changes { cramped_disk, cramped_options, make_changes }
import ./helpers/checks { Files, mount_and_check, read_all }
import ./helpers/devices { HalfCommit, Misread, WornDevice }
import ./helpers/photos { blank_disk, picture, store_a_and_b }

with Device = WornDevice { disk: blank_disk() }

fn a_and_b() -> Files {
  Map.of_pairs([("a", picture("a", 1300)), ("b", picture("b", 100))])
}

test "a cut-off commit whose root read wrong once doesn't come back over blocks that were reused" {
  _ = store_a_and_b()
  var files = FileSystem.mount(1)
  for number in 0..20 { files.write("c{number}", picture("c{number}", 100)) }
  Device.spoil(0, :refuses_writes)
  expect files.commit() fails :device_failed
  expect Device.written.last() == 1
  Device.faults.clear()
  Device.disk.cut_power(0)

  var misread = Misread { block: 1, at: 100 }
  files = with Device = edit misread { FileSystem.mount(1) }
  expect files.names().sorted() == ["a", "b"]
  files.write("d", picture("d", 30_000))
  expect mount_and_check() == a_and_b()
  expect FileSystem.mount(1).audit() succeeds
}

test "a mount puts right a copy that has wrong bytes, so that the other can go bad next" {
  _ = store_a_and_b()
  first = each(0, 1)
  for block in [first, 1 - first] {
    Device.disk.corrupt(block, 100)
    Device.written.clear()
    var files = FileSystem.mount(1)
    expect read_all(edit files) == a_and_b() and Device.written == [block]
    Device.disk.cut_power(block)
  }
}

fn commit_x(edit files: FileSystem) {
  files.write("x", "photo")
  files.commit()
}

test "if that copy refuses writes, the files can be read but not changed" {
  _ = store_a_and_b()
  bad = each(0, 1)
  Device.disk.corrupt(bad, 100)
  Device.spoil(bad, :refuses_writes)
  var files = FileSystem.mount(1)
  expect read_all(edit files) == a_and_b()
  expect commit_x(edit files) fails :device_failed
  expect mount_and_check() == a_and_b()
}

type Change = write | delete | erase

fn commit_change(edit files: FileSystem, change: Change) {
  match change {
    :write => files.write("a", "another")
    :delete => files.delete("a")
    :erase => files.erase("a")
  }

  files.commit()
}

test "no change writes anything until that copy has been put right" {
  _ = store_a_and_b()
  (bad, change) = (each(0, 1), each(Change.all))
  Device.disk.corrupt(bad, 100)
  Device.spoil(bad, :refuses_writes)
  Device.written.clear()
  var files = FileSystem.mount(1)
  expect commit_change(edit files, change) fails :device_failed
  expect Device.written.is_empty()

  // A write is refused before it starts, so it doesn't stop the file system.
  if change != :write { files = FileSystem.mount(1) }
  expect read_all(edit files) == a_and_b()

  Device.faults.clear()
  commit_change(edit files, change)
  expect Device.written[0] == bad
  expect mount_and_check().get("a") == if change == :write { "another".bytes } else { none }
}

test "a mount succeeds if the sync of its repair fails, and a change makes the repair again" {
  _ = store_a_and_b()
  Device.disk.corrupt(1, 100)
  Device.sync.answer_next(:done)
  Device.sync.answer_next(:failed)
  var files = FileSystem.mount(1)
  Device.written.clear()
  commit_x(edit files)
  expect Device.written[0] == 1
}

test "a scrub finds that copy still bad until it takes writes, and then repairs it" {
  _ = store_a_and_b()
  bad = each(0, 1)
  Device.disk.corrupt(bad, 100)
  Device.spoil(bad, :refuses_writes)
  Device.written.clear()
  var files = FileSystem.mount(1)
  expect files.scrub() == Findings { still_bad: [bad] }
  expect files.audit() succeeds
  files.commit()
  expect Device.written.is_empty()

  Device.faults.clear()
  expect files.scrub() == Findings { repaired: [bad] }
  files.write("c", picture("c", 5))
  files.commit()
  Device.disk.corrupt(1 - bad, 100)
  expect FileSystem.mount(1).names().sorted() == ["a", "b", "c"]
}

test "a power cut during a mount or a commit spares the only root that isn't damaged"
    with Device = cramped_disk() {
  var files = FileSystem.format(cramped_options())
  files.write("kept", "photo")
  files.commit()
  Device.corrupt(each(0, 1), 30)

  Device.fail_after(each(0..12))
  {
    files = FileSystem.mount()
    files.write("new", "photo")
    files.commit()
  } catch :device_failed {}

  Device.cut_power(each(0..30))
  expect mount_and_check().has("kept")
}

test "damage to a root after a power cut at any call never undoes a commit unnoticed" {
  set_time_limit(120s)
  log_copies = each(1, 2)
  for calls in 0..400 {
    var disk = cramped_disk(), possible = [Files()].list()
    var files = with Device = edit disk { FileSystem.format(cramped_options(log_copies), 1) }
    var rng = random.new(7)
    disk.fail_after(calls)
    with Device = edit disk {
      make_changes(edit files, edit rng, 450, edit possible) catch :device_failed {}
    }

    disk.cut_power(calls)
    for root in 0..2 {
      // This is :damaged if the power cut tore the other copy.
      with Device = copy disk {
        Device.corrupt(root, 30)
        expect possible.has(mount_and_check() catch :damaged { continue })
      }

      // Nor does it take back what a mount has shown.
      with Device = copy disk {
        shown = mount_and_check()
        Device.cut_power(calls + 1)
        Device.corrupt(root, 30)
        expect shown == (mount_and_check() catch :damaged { continue })
      }
    }
  }
}

test "a root that reads wrong once costs no commit, even if it then refuses writes" (seed: u32) {
  set_time_limit(120s)
  var rng = random.new(seed), disk = cramped_disk()
  var possible = [Files()].list()
  _ = with Device = edit disk { FileSystem.format(cramped_options(each(1, 2))) }
  for _ in 0..20 {
    // Most rounds end with a commit that only one copy has.
    var cut = HalfCommit { roots_left: 1 + 2 * rng.below(3) }
    with Device = edit disk {
      var files = FileSystem.mount(1)
      possible = [read_all(edit files)]
      with Device = edit cut {
        make_changes(edit files, edit rng, 30, edit possible) catch :device_failed {}
      }
    }

    disk.cut_power(rng.below(1000))
    (bad, refuses) = (rng.below(2), rng.chance(0.5))
    var device = WornDevice { disk }, misread = Misread { block: bad, at: rng.below(256) }
    if refuses { device.spoil(bad, :refuses_writes) }
    var files = with Device = edit device, Device = edit misread { FileSystem.mount(1) }
    shown = with Device = edit device { read_all(edit files) }
    expect possible.has(shown)

    // The copy may take writes again, and the device may die during any change.
    if rng.chance(0.5) { device.faults.clear() }
    device.disk.fail_after(rng.below(1 << rng.below(8)))
    var later = [shown].list()
    with Device = edit device {
      make_changes(edit files, edit rng, 30, edit later) catch :device_failed {}
    }

    // If the mount couldn't write over that copy, its commit may come back until a change is made.
    if refuses and device.written.all(block => block == bad) { later.append(possible) }
    disk = device.disk
    disk.cut_power(rng.below(1000))
    expect later.has(with Device = copy disk { mount_and_check() })
  }
}
