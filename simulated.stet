// A device in memory, which counts its traffic and can lose power.
//
// Blocks of zeros take no memory, so the device can be far larger than the machine.

pub module

import random
import ./device { Device, Geometry }

pub data Traffic { blocks_read: Int = 0, blocks_written: Int = 0, syncs: Int = 0 }

pub type SimulatedDevice {
  pub readonly shape: Geometry,
  pub readonly traffic: Traffic = Traffic {},
  zeros: List<u8>,
  durable: Map<Int, List<u8>> = Map(),
  // What was written since the last sync. An empty list stands for a block of zeros.
  unsynced: Map<Int, List<u8>> = Map(),
  calls_left: Size? = none,
}

pub fn SimulatedDevice.new(blocks: Size, block_size: Size = 4096) -> SimulatedDevice {
  require block_size > 0

  SimulatedDevice { shape: Geometry { block_size, blocks }, zeros: List.filled(block_size, u8(0)) }
}

// Lets this many more reads, writes and syncs succeed. The rest fail, until `cut_power`.
pub fn SimulatedDevice.fail_after(edit self, calls: Size) { @calls_left = calls }

// Cuts the power and restores it. The seed decides whether each block that was written since the
// last sync is kept, lost or torn.
pub fn SimulatedDevice.cut_power(edit self, seed: Int) {
  var rng = random.new(seed)
  for block in @unsynced.keys() {
    kept = match rng.below(3) {
      0 => 0
      1 => @zeros.size
      else => rng.below(@zeros.size)
    }

    before = if @durable.get(block) is some(bytes) { bytes[..] } else { @zeros[..] }
    torn = concat([@contents(block)[..kept], before[kept..]])
    @unsynced[block] = torn
  }

  @make_durable()
  @calls_left = none
}

// Damages one byte of a block, as a failing medium would.
pub fn SimulatedDevice.corrupt(edit self, block: Size, at: Size) {
  require block < @shape.blocks, at < @shape.block_size

  var bytes = copy @contents(block)
  bytes[at] = ~bytes[at]
  _ = @unsynced.swap_remove(block)
  @durable[block] = bytes
}

fn SimulatedDevice.contents(self, block: Int) -> [u8] {
  if @unsynced.get(block) is some(bytes) {
    return if bytes.is_empty() { @zeros } else { bytes }
  }

  if @durable.get(block) is some(bytes) { bytes } else { @zeros }
}

fn SimulatedDevice.make_durable(edit self) {
  for block, bytes in take replace(edit @unsynced, Map()) {
    if bytes.is_empty() { _ = @durable.swap_remove(block) } else { @durable[block] = bytes }
  }
}

// Counts a call, and returns false if it should fail.
fn SimulatedDevice.accepts_call(edit self) -> Bool {
  left = @calls_left else return true
  if left == 0 { return false }
  @calls_left = left - 1
  true
}

// Returns how many blocks a transfer covers. One that breaks the device's rules is a driver's bug.
fn SimulatedDevice.span(self, block: Size, bytes: Size) -> Size {
  count = bytes / @zeros.size
  if bytes % @zeros.size != 0 { panic("a transfer has to cover whole blocks") }
  if block + count > @shape.blocks { panic("a transfer goes past the end of the device") }
  count
}

pub SimulatedDevice is Device {
  fn geometry(self) -> Geometry { @shape }

  fn read(edit self, block: Size, edit into: [u8]) -> Device.read {
    count = @span(block, into.size)
    if not @accepts_call() { return :failed }
    for i in 0..count { into.chunk(i, @zeros.size).copy_from(@contents(block + i)) }
    @traffic.blocks_read += count
    :done
  }

  fn write(edit self, block: Size, bytes: [u8]) -> Device.write {
    count = @span(block, bytes.size)
    if not @accepts_call() { return :failed }
    for i in 0..count {
      piece = bytes.chunk(i, @zeros.size)
      if piece != @zeros {
        @unsynced[block + i] = copy piece
      } else if @durable.has(block + i) or @unsynced.has(block + i) {
        @unsynced[block + i] = []
      }
    }

    @traffic.blocks_written += count
    :done
  }

  fn sync(edit self) -> Device.sync {
    if not @accepts_call() { return :failed }
    @make_durable()
    @traffic.syncs += 1
    :done
  }
}
