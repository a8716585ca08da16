// Devices that misbehave. A WornDevice is a simulated one with bad blocks, and each of the others
// goes in front of the device that a test already has.

import random { Rng }
import ../../device { Device, Geometry }
import ../../shared/root
import ../../simulated { SimulatedDevice }

// The ways in which a block can be bad.
pub type Fault =
  // These change the bytes that it holds.
  | wrong_byte
  | blank
  // These fail every read that covers it. The first lasts until it's next written, and the last
  // fails writes too.
  | unreadable
  | stays_unreadable
  | dead
  // These fail no read. A garbled block reads with its first byte wrong, and a write that's dropped
  // is said to be done.
  | garbled
  | drops_writes
  | refuses_writes

// The two kinds of damage that writing a block again puts right.
pub const curable_faults: List<Fault> = [:wrong_byte, :unreadable]

pub const read_faults: List<Fault> = [:unreadable, :stays_unreadable, :dead]

pub data WornDevice {
  disk: SimulatedDevice,
  // The faults that aren't in the disk's bytes. A test clears this to have them pass.
  faults: Map<Int, Fault> = Map(),
  // Each block that a write has reached, in order.
  written: List<Int> = [],
}

// A wrong byte is the one at `at`, or else a different one in each block.
pub fn WornDevice.spoil(edit self, block: Size, fault: Fault, at: Size? = none) {
  size = @disk.shape.block_size
  match fault {
    :wrong_byte => @disk.corrupt(block, at else (7 * block % size))
    :blank => with Device = edit @disk {
      expect Device.write(block, List.filled(size, u8(0))) is :done
    }
    else => @faults[block] = fault
  }
}

fn WornDevice.has_any(self, span: [Int], kinds: [Fault]) -> Bool {
  span.any(block => @faults.get(block) is some(fault) and kinds.has(fault))
}

fn WornDevice.span(self, block: Size, bytes: Size) -> List<Int> {
  List.filled_by(bytes / @disk.shape.block_size, at => block + at)
}

pub WornDevice is Device {
  fn geometry(self) -> Geometry { @disk.shape }

  // A read that fails still fills the buffer, so that code which trusts it is caught.
  fn read(edit self, block: Size, edit into: [u8]) -> Device.read {
    answer = with Device = edit @disk { Device.read(block, edit into) }
    span = @span(block, into.size)
    for at, covered in span {
      if @faults.get(covered) is some(:garbled) { into[at * @disk.shape.block_size] ^= 1 }
    }

    if @has_any(span, read_faults) { :failed } else { answer }
  }

  fn write(edit self, block: Size, bytes: [u8]) -> Device.write {
    span = @span(block, bytes.size)
    if @has_any(span, [:dead, :refuses_writes]) { return :failed }

    var kept = copy bytes
    for at, covered in span {
      if @faults.get(covered) is not some(:drops_writes) { continue }
      answer = with Device = edit @disk {
        Device.read(covered, edit kept.chunk(at, Device.geometry().block_size))
      }

      if answer is not :done { return :failed }
    }

    answer = with Device = edit @disk { Device.write(block, kept) }
    if answer is not :done { return :failed }
    @written.extend(span)
    @faults.retain((bad, fault) => fault != :unreadable or not span.has(bad))
    :done
  }

  fn sync(edit self) -> Device.sync {
    with Device = edit @disk { Device.sync() }
  }
}

// Passes every call on, but the first read of one block has a wrong byte.
pub data Misread { block: Int?, at: Size }

pub Misread is Device {
  fn read(edit self, block: Size, edit into: [u8]) -> Device.read {
    answer = Device.read(block, edit into)
    if @block == block {
      into[@at] ^= 1
      @block = none
    }

    answer
  }

  forward geometry, write, sync
}

// Refuses every write, so that a mount or a scrub leaves the device as it is.
pub data ReadOnly {}

pub ReadOnly is Device {
  fn write(self, _block: Size, _bytes: [u8]) -> Device.write { :failed }

  forward geometry, read, sync
}

// Lets some writes and syncs through, and fails the next one, but none after it.
pub data Hiccup { calls_left: Int }

pub Hiccup is Device {
  fn write(edit self, block: Size, bytes: [u8]) -> Device.write {
    @calls_left -= 1
    if @calls_left == -1 { :failed } else { Device.write(block, bytes) }
  }

  fn sync(edit self) -> Device.sync {
    @calls_left -= 1
    if @calls_left == -1 { :failed } else { Device.sync() }
  }

  forward geometry, read
}

// Lets this many copies of the root be written, and fails every write from the next one on.
pub data HalfCommit { roots_left: Int }

pub HalfCommit is Device {
  fn write(edit self, block: Size, bytes: [u8]) -> Device.write {
    @roots_left -= Int(block < root.copies)
    if @roots_left < 0 { :failed } else { Device.write(block, bytes) }
  }

  forward geometry, read, sync
}

// Passes every call on, but answers a read of a block that was written since the last sync from
// memory, as a drive's cache would.
pub data Cache { is_on: Bool, unsynced: Map<Int, List<u8>> = Map() }

pub Cache is Device {
  fn read(self, block: Size, edit into: [u8]) -> Device.read {
    if @unsynced.get(block) is some(bytes) and bytes.size == into.size {
      into.copy_from(bytes)
      return :done
    }

    Device.read(block, edit into)
  }

  fn write(edit self, block: Size, bytes: [u8]) -> Device.write {
    if @is_on { @unsynced[block] = copy bytes }
    Device.write(block, bytes)
  }

  fn sync(edit self) -> Device.sync {
    @unsynced.clear()
    Device.sync()
  }

  forward geometry
}

// Passes every call on, but one copy of each block of a log goes bad as soon as both are written.
// It knows them as the same bytes, not all zeros, written twice in a row.
pub data Decay { rng: Rng, latest: (Size, List<u8>) = (0, []), bad: Set<Int> = Set() }

pub Decay is Device {
  fn write(edit self, block: Size, bytes: [u8]) -> Device.write {
    for at in 0..bytes.size / Device.geometry().block_size { _ = @bad.swap_remove(block + at) }
    (before, bytes_before) = replace(edit @latest, (block, copy bytes))
    if block >= 2 and bytes == bytes_before and bytes.any(byte => byte != 0) {
      @bad.add(if @rng.chance(0.5) { before } else { block })
    }

    Device.write(block, bytes)
  }

  fn read(edit self, block: Size, edit into: [u8]) -> Device.read {
    answer = Device.read(block, edit into)
    if not @bad.has(block) { return answer }
    if @rng.chance(0.5) { return :failed }
    into[@rng.below(into.size)] ^= 1
    answer
  }

  forward geometry, sync
}
