// Devices on which a copy of the root reads with wrong bytes.

import ../device { Device }
import ../spacelog { FileSystem, Findings }
import ./helpers/checks { Files, mount_and_check, read_all }
import ./helpers/devices { Misread, WornDevice }
import ./helpers/photos { blank_disk, picture, store_a_and_b }

with Device = WornDevice { disk: blank_disk() }

fn a_and_b() -> Files {
  Map.of_pairs([("a", picture("a", 1300)), ("b", picture("b", 100))])
}

test "a cut-off commit whose root read wrong once doesn't come back over blocks that were reused" {
  _ = store_a_and_b()
  var files = FileSystem.mount(1)
  for number in 0..20 { files.write("c{number}", picture("c{number}", 100)) }
  Device.spoil(0, :refuses_writes)
  expect files.commit() fails :device_failed
  expect Device.written.last() == 1
  Device.faults.clear()
  Device.disk.cut_power(0)

  var misread = Misread { block: 1, at: 100 }
  files = with Device = edit misread { FileSystem.mount(1) }
  expect files.names().sorted() == ["a", "b"]
  files.write("d", picture("d", 30_000))
  expect mount_and_check() == a_and_b()
  expect FileSystem.mount(1).audit() succeeds
}

test "a mount puts right a copy that has wrong bytes, so that the other can go bad next" {
  _ = store_a_and_b()
  first = each(0, 1)
  for block in [first, 1 - first] {
    Device.disk.corrupt(block, 100)
    Device.written.clear()
    var files = FileSystem.mount(1)
    expect read_all(edit files) == a_and_b() and Device.written == [block]
    Device.disk.cut_power(block)
  }
}

fn commit_x(edit files: FileSystem) {
  files.write("x", "photo")
  files.commit()
}

test "if that copy refuses writes, the files can be read but not changed" {
  _ = store_a_and_b()
  bad = each(0, 1)
  Device.disk.corrupt(bad, 100)
  Device.spoil(bad, :refuses_writes)
  var files = FileSystem.mount(1)
  expect read_all(edit files) == a_and_b()
  expect commit_x(edit files) fails :device_failed
  expect mount_and_check() == a_and_b()
}

type Change = write | delete | erase

fn commit_change(edit files: FileSystem, change: Change) {
  match change {
    :write => files.write("a", "another")
    :delete => files.delete("a")
    :erase => files.erase("a")
  }

  files.commit()
}

test "no change writes anything until that copy has been put right" {
  _ = store_a_and_b()
  (bad, change) = (each(0, 1), each(Change.all))
  Device.disk.corrupt(bad, 100)
  Device.spoil(bad, :refuses_writes)
  Device.written.clear()
  var files = FileSystem.mount(1)
  expect commit_change(edit files, change) fails :device_failed
  expect Device.written.is_empty()

  // A write is refused before it starts, so it doesn't stop the file system.
  if change != :write { files = FileSystem.mount(1) }
  expect read_all(edit files) == a_and_b()

  Device.faults.clear()
  commit_change(edit files, change)
  expect Device.written[0] == bad
  expect mount_and_check().get("a") == if change == :write { "another".bytes } else { none }
}

test "a mount succeeds if the sync of its repair fails, and a change makes the repair again" {
  _ = store_a_and_b()
  Device.disk.corrupt(1, 100)
  Device.sync.answer_next(:done)
  Device.sync.answer_next(:failed)
  var files = FileSystem.mount(1)
  Device.written.clear()
  commit_x(edit files)
  expect Device.written[0] == 1
}

test "a scrub finds that copy still bad until it takes writes, and then repairs it" {
  _ = store_a_and_b()
  bad = each(0, 1)
  Device.disk.corrupt(bad, 100)
  Device.spoil(bad, :refuses_writes)
  Device.written.clear()
  var files = FileSystem.mount(1)
  expect files.scrub() == Findings { still_bad: [bad] }
  expect files.audit() succeeds
  files.commit()
  expect Device.written.is_empty()

  Device.faults.clear()
  expect files.scrub() == Findings { repaired: [bad] }
  files.write("c", picture("c", 5))
  files.commit()
  Device.disk.corrupt(1 - bad, 100)
  expect FileSystem.mount(1).names().sorted() == ["a", "b", "c"]
}
