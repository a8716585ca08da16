// A device in memory, which counts its traffic and can lose power.
//
// Blocks of zeros take no memory, so the device can be far larger than the machine.

pub module

import random
import ./device { Device, Geometry }
import ./disk/zeros
import ./simulated/block_set { BlockSet }

pub data Traffic { blocks_read: Int = 0, blocks_written: Int = 0, syncs: Int = 0 }

pub type SimulatedDevice {
  pub readonly shape: Geometry,
  pub readonly traffic: Traffic = Traffic {},
  // Blocks are kept without the zeros that they end with.
  durable: Map<Int, List<u8>> = Map(),
  // What was written since the last sync.
  unsynced: Map<Int, List<u8>> = Map(),
  // The blocks that are in either of those. All others are blank.
  present: BlockSet = BlockSet.new(),
  unreadable: Set<Int> = Set(),
  calls_left: Size? = none,
}

pub fn SimulatedDevice.new(blocks: Size, block_size: Size = 4096) -> SimulatedDevice {
  require block_size > 0

  SimulatedDevice { shape: Geometry { block_size, blocks } }
}

// Lets this many more reads, writes and syncs succeed. The rest fail, until `cut_power`.
pub fn SimulatedDevice.fail_after(edit self, calls: Size) { @calls_left = calls }

// Cuts the power and restores it. The seed decides whether each block that was written since the
// last sync is kept, lost or torn.
pub fn SimulatedDevice.cut_power(edit self, seed: Int) {
  var rng = random.new(seed)
  for block in @unsynced.keys() {
    kept = match rng.below(3) {
      0 => 0
      1 => @shape.block_size
      else => rng.below(@shape.block_size)
    }

    var torn = List.filled(@shape.block_size, u8(0))
    if @durable.get(block) is some(before) { pad(before, edit torn) }
    pad(@contents(block).first_items(kept), edit torn[..kept])
    @unsynced[block] = torn
  }

  @make_durable()
  @calls_left = none
}

// Damages one byte of a block, as a failing medium would.
pub fn SimulatedDevice.corrupt(edit self, block: Size, at: Size) {
  require block < @shape.blocks, at < @shape.block_size

  var bytes = copy @contents(block)
  bytes.grow_to(at + 1, 0)
  bytes[at] = ~bytes[at]
  _ = @unsynced.swap_remove(block)
  @durable[block] = bytes
  @present.add(block)
}

// Makes every read that covers a block fail, even after a power cut, until it's next written.
pub fn SimulatedDevice.make_unreadable(edit self, block: Size) {
  require block < @shape.blocks

  @unreadable.add(block)
}

// Returns the start of a block. The rest of it is zeros.
fn SimulatedDevice.contents(self, block: Int) -> [u8] {
  if @unsynced.get(block) is some(bytes) { return bytes }
  if @durable.get(block) is some(bytes) { bytes } else { [] }
}

// Copies some bytes, and fills the rest of `into` with zeros.
fn pad(bytes: [u8], edit into: [u8]) {
  into[..bytes.size].copy_from(bytes)
  into[bytes.size..].fill(0)
}

fn SimulatedDevice.make_durable(edit self) {
  for block, bytes in take replace(edit @unsynced, Map()) {
    if bytes.is_empty() {
      _ = @durable.swap_remove(block)
      @present.remove(block)
    } else {
      @durable[block] = bytes
    }
  }
}

// Stores whole blocks, whose first `blank` bytes are known to be zeros.
fn SimulatedDevice.store(edit self, first: Size, bytes: [u8], blank: Size) {
  for i, piece in bytes.chunks(@shape.block_size) {
    size = if (i + 1) * piece.size <= blank { 0 } else { piece.size - zeros.trailing(piece) }
    if size > 0 or @present.has_any(first + i, 1) {
      @unsynced[first + i] = copy piece[..size]
      @present.add(first + i)
    }
  }
}

// Counts a call, and returns false if it should fail.
fn SimulatedDevice.accepts_call(edit self) -> Bool {
  left = @calls_left else return true
  if left == 0 { return false }
  @calls_left = left - 1
  true
}

// Returns how many blocks a transfer covers. One that breaks the device's rules is a driver's bug.
fn SimulatedDevice.span(self, block: Size, bytes: Size) -> Size {
  count = bytes / @shape.block_size
  if bytes % @shape.block_size != 0 { panic("a transfer has to cover whole blocks") }
  if block + count > @shape.blocks { panic("a transfer goes past the end of the device") }
  count
}

pub SimulatedDevice is Device {
  fn geometry(self) -> Geometry { @shape }

  fn read(edit self, block: Size, edit into: [u8]) -> Device.read {
    count = @span(block, into.size)
    if not @accepts_call() { return :failed }
    if not @unreadable.is_empty() {
      for i in 0..count {
        if @unreadable.has(block + i) { return :failed }
      }
    }

    if @present.has_any(block, count) {
      for i in 0..count {
        pad(@contents(block + i), edit into.chunk(i, @shape.block_size))
      }
    } else {
      into.fill(0)
    }

    @traffic.blocks_read += count
    :done
  }

  fn write(edit self, block: Size, bytes: [u8]) -> Device.write {
    count = @span(block, bytes.size)
    if not @accepts_call() { return :failed }
    if not @unreadable.is_empty() {
      for i in 0..count { _ = @unreadable.swap_remove(block + i) }
    }

    overwrites = @present.has_any(block, count)
    blank = zeros.leading(bytes)
    if overwrites or blank < bytes.size { @store(block, bytes, blank) }
    @traffic.blocks_written += count
    :done
  }

  fn sync(edit self) -> Device.sync {
    if not @accepts_call() { return :failed }
    @make_durable()
    @traffic.syncs += 1
    :done
  }
}
