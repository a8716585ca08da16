import ../disk/blocks { Place }
import ../disk/fixtures { read_blocks, small, small_disk }
import ../disk/layout { FileChecksum }
import ../simulated { SimulatedDevice }
import ../tests/helpers/devices { HalfCommit }

with Device = small_disk()

fn root_at(end: Size) -> Root {
  tail = List.filled(end % 192, u8.wrap(end))
  Root {
    layout: small,
    start: 3,
    end,
    last: Link { place: Place { first: 9 }, checksum: 77 },
    tail,
  }
}

// What a mount does before it reads the shared log.
fn open() -> Loaded {
  var loaded = Root.load()
  if loaded.other_copy.is_urgent() { loaded.other_copy.repair() }
  loaded
}

test "a root survives damage to either copy, but not to both" {
  expect Root.load() fails :not_formatted
  root_at(100).save(0)
  root_at(500).save(0)
  damaged = each(0, 1)
  Device.corrupt(damaged, each(0, 30, 62, 255))
  owed = Repair { flaw: :wrong_bytes, intact: root_at(500).encode() }
  expect open() == Loaded { root: root_at(500), other_copy: OtherCopy { block: damaged, owed } }

  Device.corrupt(1 - damaged, 100)
  expect Root.load() fails :damaged
  invalidate(small)
  expect Root.load() fails :not_formatted
}

test "power cuts during one save after another never bring back an older root" {
  for seed in 0..625 {
    invalidate(small)
    root_at(10).save(0)
    var end: Size = 10
    for round in 0..4 {
      first = open().other_copy.block
      Device.fail_after((seed / 5.pow(round)) % 5)
      is_saved = {
        root_at(end + 150).save(first)
        true
      } catch _ {
        false
      }

      Device.cut_power(seed + round)

      root = open().root
      expect root == root_at(end + 150) or (not is_saved and root == root_at(end))
      end = root.end
    }
  }
}

test "once a save returns, a power cut and then damage to either copy don't undo it" {
  root_at(10).save(0)
  root_at(500).save(each(0, 1))
  Device.cut_power(each(0..8))
  Device.corrupt(each(0, 1), 30)
  expect open().root == root_at(500)
}

test "opening finishes a save that was cut off between its copies, and otherwise writes nothing" {
  root_at(10).save(0)
  with Device = HalfCommit { roots_left: 1 } {
    expect root_at(500).save(each(0, 1)) fails :device_failed
  }

  Device.cut_power(0)

  before = Device.traffic.blocks_written
  for _ in 0..2 { expect open().root == root_at(500) }
  expect Device.traffic.blocks_written == before + 1
  Device.cut_power(each(0..8))
  Device.corrupt(each(0, 1), 30)
  expect open().root == root_at(500)
}

test "damage to the start of both copies doesn't pass for a device that was never formatted" {
  root_at(100).save(0)
  Device.corrupt(0, each(0..8))
  Device.corrupt(1, each(0..8))
  expect Root.load() fails :damaged
}

test "a device that holds something else isn't formatted" {
  var bytes = copy each("space for rent", "something else").bytes
  bytes.grow_to(512, 0)
  blocks.write(0, bytes)
  expect Root.load() fails :not_formatted
}

test "a root that was loaded is durable, even if its save failed before the sync" {
  root_at(10).save(0)
  Device.sync.answer_next(:failed)
  expect root_at(500).save(0) fails :device_failed
  Device.corrupt(1, 30)
  expect open().root == root_at(500)

  Device.cut_power(each(0..8))
  expect open().root == root_at(500)
}

test "a root keeps its copies and its checksum, where an older version finds an impossible size" {
  last = Link { place: Place { first: 9, second: 25 }, checksum: 77 }
  layout = Layout { ..small, log_copies: each(1, 2), file_checksum: each(FileChecksum.all) }
  saved = Root { ..root_at(100), layout, last }
  saved.save(0)
  expect open().root == saved

  // The first version says :damaged of a root that has its marker and anything in this byte, and
  // the one that added a second copy does if the byte is more than 1.
  bytes = read_blocks(each(0, 1))
  expect bytes.starts_with("spacelg1")
  expect bytes[15] == layout.log_copies - 1 + if layout.file_checksum == :xxh64 { 2 } else { 0 }
}

test "a root for more blocks than the device has is damaged" {
  with Device = SimulatedDevice.new(small.blocks - 1, small.block_size) {
    root_at(100).save(0)
    expect Root.load() fails :damaged
  }
}
