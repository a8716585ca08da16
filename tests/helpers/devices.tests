// A simulated device with bad sectors.

import ../../device { Device, Geometry }
import ../../simulated { SimulatedDevice }

// The ways in which a block can be bad.
pub type Fault =
  // These change the bytes that it holds.
  | wrong_byte
  | blank
  // These fail every read that covers it. The first lasts until it's next written, and the last
  // fails writes too.
  | unreadable
  | stays_unreadable
  | dead
  // These fail no read. A garbled block reads with its first byte wrong, and a write that's dropped
  // is said to be done.
  | garbled
  | drops_writes
  | refuses_writes

// The two kinds of damage that writing a block again puts right.
pub const curable_faults: List<Fault> = [:wrong_byte, :unreadable]

pub const read_faults: List<Fault> = [:unreadable, :stays_unreadable, :dead]

pub data WornDevice {
  disk: SimulatedDevice,
  // The faults that aren't in the disk's bytes. A test clears this to have them pass.
  faults: Map<Int, Fault> = Map(),
  // Each block that a write has reached, in order.
  written: List<Int> = [],
}

// A wrong byte is the one at `at`, or else a different one in each block.
pub fn WornDevice.spoil(edit self, block: Size, fault: Fault, at: Size? = none) {
  size = @disk.shape.block_size
  match fault {
    :wrong_byte => @disk.corrupt(block, at else (7 * block % size))
    :blank => with Device = edit @disk {
      expect Device.write(block, List.filled(size, u8(0))) is :done
    }
    else => @faults[block] = fault
  }
}

fn WornDevice.has_any(self, span: [Int], kinds: [Fault]) -> Bool {
  span.any(block => @faults.get(block) is some(fault) and kinds.has(fault))
}

fn WornDevice.span(self, block: Size, bytes: Size) -> List<Int> {
  List.filled_by(bytes / @disk.shape.block_size, at => block + at)
}

pub WornDevice is Device {
  fn geometry(self) -> Geometry { @disk.shape }

  // A read that fails still fills the buffer, so that code which trusts it is caught.
  fn read(edit self, block: Size, edit into: [u8]) -> Device.read {
    answer = with Device = edit @disk { Device.read(block, edit into) }
    span = @span(block, into.size)
    for at, covered in span {
      if @faults.get(covered) is some(:garbled) { into[at * @disk.shape.block_size] ^= 1 }
    }

    if @has_any(span, read_faults) { :failed } else { answer }
  }

  fn write(edit self, block: Size, bytes: [u8]) -> Device.write {
    span = @span(block, bytes.size)
    if @has_any(span, [:dead, :refuses_writes]) { return :failed }

    var kept = copy bytes
    for at, covered in span {
      if @faults.get(covered) is not some(:drops_writes) { continue }
      answer = with Device = edit @disk {
        Device.read(covered, edit kept.chunk(at, Device.geometry().block_size))
      }

      if answer is not :done { return :failed }
    }

    answer = with Device = edit @disk { Device.write(block, kept) }
    if answer is not :done { return :failed }
    @written.extend(span)
    @faults.retain((bad, fault) => fault != :unreadable or not span.has(bad))
    :done
  }

  fn sync(edit self) -> Device.sync {
    with Device = edit @disk { Device.sync() }
  }
}

// Passes every call on, but the first read of one block has a wrong byte.
pub data Misread { block: Int?, at: Size }

pub Misread is Device {
  fn read(edit self, block: Size, edit into: [u8]) -> Device.read {
    answer = Device.read(block, edit into)
    if @block == block {
      into[@at] ^= 1
      @block = none
    }

    answer
  }

  forward geometry, write, sync
}
