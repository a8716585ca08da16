import ../device { Device }
import ../simulated { SimulatedDevice }
import ./blocks { Place }
import ./layout { Layout }
import ./log { Flush, Log }

// A block holds 192 bytes of a log.
pub const small = Layout {
  block_size: 256,
  blocks: 1000,
  region_blocks: 256,
  shared_log_blocks: 16,
}

pub fn small_disk() -> SimulatedDevice { SimulatedDevice.new(small.blocks, small.block_size) }

// Returns the bytes of some blocks, and expects them to be readable.
pub fn read_blocks(first: Size, count: Size = 1) -> List<u8> {
  var bytes = List.filled(count * Device.geometry().block_size, u8(0))
  expect Device.read(first, edit bytes) is :done
  bytes
}

pub fn read_whole_device() -> List<u8> { read_blocks(0, Device.geometry().blocks) }

// Carries out a flush on the blocks from `next` on, in place of an allocator.
pub fn flush_at(edit log: Log, plan: Flush, edit next: Size) {
  targets = List.filled_by(plan.blocks_needed(small), i => Place { first: next + i })
  _ = log.flush(small, plan, targets)
  next += targets.size
}
