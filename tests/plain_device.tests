// Compares the simulated device with a plain one, which keeps and compares whole blocks.

import random
import ../device { Device, Geometry }
import ../simulated { SimulatedDevice, Traffic }

test "the simulated device agrees with the plain one" (seed: u32) {
  var rng = random.new(seed)
  block_size = [1, 7, 256, 1100][rng.below(4)]
  var fast = SimulatedDevice.new(80, block_size), plain = PlainDevice.new(80, block_size)
  for _ in 0..150 {
    block = rng.between(55, 70)
    var bytes = List.filled(rng.below(5) * block_size, u8(0))
    if not bytes.is_empty() {
      for _ in 0..rng.below(5) { bytes[rng.below(bytes.size)] = u8(rng.below(2) * 255) }
    }

    number = rng.below(1000)
    match rng.below(20) {
      0 => {
        fast.cut_power(number)
        plain.cut_power(number)
      }
      1 => {
        fast.corrupt(block, number % block_size)
        plain.corrupt(block, number % block_size)
      }
      2 => {
        fast.fail_after(number % 50)
        plain.fail_after(number % 50)
      }
      3 => {
        fast.make_unreadable(block)
        plain.make_unreadable(block)
      }
      else => {
        answer = with Device = edit fast { call(number, block, bytes) }
        expect answer == with Device = edit plain { call(number, block, bytes) }
      }
    }

    expect fast.traffic == plain.traffic
  }
}

// Makes one call, and returns whether it was done and what it left in the buffer.
fn call(choice: Int, block: Size, take bytes: List<u8>) -> (Bool, List<u8>) {
  is_done = match choice % 7 {
    0 => Device.sync() is :done
    1..=3 => Device.write(block, bytes) is :done
    else => Device.read(block, edit bytes) is :done
  }

  (is_done, bytes)
}

type PlainDevice {
  shape: Geometry,
  traffic: Traffic = Traffic {},
  zeros: List<u8>,
  durable: Map<Int, List<u8>> = Map(),
  // What was written since the last sync. An empty list stands for a block of zeros.
  unsynced: Map<Int, List<u8>> = Map(),
  unreadable: List<Int> = [],
  calls_left: Size? = none,
}

fn PlainDevice.new(blocks: Size, block_size: Size = 4096) -> PlainDevice {
  require block_size > 0

  PlainDevice { shape: Geometry { block_size, blocks }, zeros: List.filled(block_size, u8(0)) }
}

// Lets this many more reads, writes and syncs succeed. The rest fail, until `cut_power`.
fn PlainDevice.fail_after(edit self, calls: Size) { @calls_left = calls }

// Cuts the power and restores it. The seed decides whether each block that was written since the
// last sync is kept, lost or torn.
fn PlainDevice.cut_power(edit self, seed: Int) {
  var rng = random.new(seed)
  for block in @unsynced.keys() {
    kept = match rng.below(3) {
      0 => 0
      1 => @zeros.size
      else => rng.below(@zeros.size)
    }

    before = if @durable.get(block) is some(bytes) { bytes[..] } else { @zeros[..] }
    torn = concat([@contents(block)[..kept], before[kept..]])
    @unsynced[block] = torn
  }

  @make_durable()
  @calls_left = none
}

// Damages one byte of a block, as a failing medium would.
fn PlainDevice.corrupt(edit self, block: Size, at: Size) {
  require block < @shape.blocks, at < @shape.block_size

  var bytes = copy @contents(block)
  bytes[at] = ~bytes[at]
  _ = @unsynced.swap_remove(block)
  @durable[block] = bytes
}

fn PlainDevice.make_unreadable(edit self, block: Size) { @unreadable.push(block) }

fn PlainDevice.contents(self, block: Int) -> [u8] {
  if @unsynced.get(block) is some(bytes) {
    return if bytes.is_empty() { @zeros } else { bytes }
  }

  if @durable.get(block) is some(bytes) { bytes } else { @zeros }
}

fn PlainDevice.make_durable(edit self) {
  for block, bytes in take replace(edit @unsynced, Map()) {
    if bytes.is_empty() { _ = @durable.swap_remove(block) } else { @durable[block] = bytes }
  }
}

// Counts a call, and returns false if it should fail.
fn PlainDevice.accepts_call(edit self) -> Bool {
  left = @calls_left else return true
  if left == 0 { return false }
  @calls_left = left - 1
  true
}

// Returns how many blocks a transfer covers. One that breaks the device's rules is a driver's bug.
fn PlainDevice.span(self, block: Size, bytes: Size) -> Size {
  count = bytes / @zeros.size
  if bytes % @zeros.size != 0 { panic("a transfer has to cover whole blocks") }
  if block + count > @shape.blocks { panic("a transfer goes past the end of the device") }
  count
}

PlainDevice is Device {
  fn geometry(self) -> Geometry { @shape }

  fn read(edit self, block: Size, edit into: [u8]) -> Device.read {
    count = @span(block, into.size)
    if not @accepts_call() { return :failed }
    if @unreadable.any(bad => block <= bad < block + count) { return :failed }
    for i in 0..count { into.chunk(i, @zeros.size).copy_from(@contents(block + i)) }
    @traffic.blocks_read += count
    :done
  }

  fn write(edit self, block: Size, bytes: [u8]) -> Device.write {
    count = @span(block, bytes.size)
    if not @accepts_call() { return :failed }
    @unreadable.retain(bad => not (block <= bad < block + count))
    for i in 0..count {
      piece = bytes.chunk(i, @zeros.size)
      if piece != @zeros {
        @unsynced[block + i] = copy piece
      } else if @durable.has(block + i) or @unsynced.has(block + i) {
        @unsynced[block + i] = []
      }
    }

    @traffic.blocks_written += count
    :done
  }

  fn sync(edit self) -> Device.sync {
    if not @accepts_call() { return :failed }
    @make_durable()
    @traffic.syncs += 1
    :done
  }
}
