import ../simulated { SimulatedDevice }
import ./blocks { Place }
import ./layout { Layout }
import ./log { Flush, Log }

// A block holds 192 bytes of a log.
pub const small = Layout {
  block_size: 256,
  blocks: 1000,
  region_blocks: 256,
  shared_log_blocks: 16,
}

pub fn small_disk() -> SimulatedDevice { SimulatedDevice.new(small.blocks, small.block_size) }

// Carries out a flush on the blocks from `next` on, in place of an allocator.
pub fn flush_at(edit log: Log, plan: Flush, edit next: Size) {
  targets = List.filled_by(plan.blocks_needed(small), i => Place { first: next + i })
  _ = log.flush(small, plan, targets)
  next += targets.size
}
