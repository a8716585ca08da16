// A simulated device with bad sectors.

import ../../device { Device, Geometry }
import ../../simulated { SimulatedDevice }

// Each of these fails every read that covers the block.
pub type Fault = until_written | even_if_written | and_unwritable

// None of these fails a read. A garbled block reads with its first byte wrong, and a write that's
// dropped is said to be done.
pub type Flaw = garbled | drops_writes | refuses_writes

pub data WornDevice {
  disk: SimulatedDevice,
  unreadable: Map<Int, Fault> = Map(),
  flaws: Map<Int, Flaw> = Map(),
  // Each block that a write has reached, in order.
  written: List<Int> = [],
}

fn WornDevice.span(self, block: Size, bytes: Size) -> List<Int> {
  List.filled_by(bytes / @disk.shape.block_size, at => block + at)
}

pub WornDevice is Device {
  fn geometry(self) -> Geometry { @disk.shape }

  // A read that fails still fills the buffer, so that code which trusts it is caught.
  fn read(edit self, block: Size, edit into: [u8]) -> Device.read {
    answer = with Device = edit @disk { Device.read(block, edit into) }
    span = @span(block, into.size)
    for at, covered in span {
      if @flaws.get(covered) is some(:garbled) { into[at * @disk.shape.block_size] ^= 1 }
    }

    if span.any(covered => @unreadable.has(covered)) { :failed } else { answer }
  }

  fn write(edit self, block: Size, bytes: [u8]) -> Device.write {
    span = @span(block, bytes.size)
    if span.any(covered => @unreadable.get(covered) is some(:and_unwritable)) { return :failed }
    if span.any(covered => @flaws.get(covered) is some(:refuses_writes)) { return :failed }

    var kept = copy bytes
    for at, covered in span {
      if @flaws.get(covered) is not some(:drops_writes) { continue }
      answer = with Device = edit @disk {
        Device.read(covered, edit kept.chunk(at, Device.geometry().block_size))
      }

      if answer is not :done { return :failed }
    }

    answer = with Device = edit @disk { Device.write(block, kept) }
    if answer is not :done { return :failed }
    @written.extend(span)
    @unreadable.retain((bad, fault) => fault != :until_written or not span.has(bad))
    :done
  }

  fn sync(edit self) -> Device.sync {
    with Device = edit @disk { Device.sync() }
  }
}

// Passes every call on, but the first read of one block has a wrong byte.
pub data Misread { block: Int?, at: Size }

pub Misread is Device {
  fn read(edit self, block: Size, edit into: [u8]) -> Device.read {
    answer = Device.read(block, edit into)
    if @block == block {
      into[@at] ^= 1
      @block = none
    }

    answer
  }

  forward geometry, write, sync
}
