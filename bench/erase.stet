// Stores blank files and erases two thirds of them in a random order, on a device of 128 GiB and on
// one of 16 TiB. It fails if the larger one is far slower. Its argument is the number of files.

import random
import spacelog { FileSystem }
import spacelog/device { Device }
import spacelog/simulated { SimulatedDevice }

const blank = List.filled(32 << 10, u8(0))

data TooSlow {}

fn time_to_erase(device_blocks: Size, count: Size) -> Duration {
  with Device = SimulatedDevice.new(device_blocks, block_size: 512) {
    var files = FileSystem.format(), numbers = List<Int>(), rng = random.new(1)
    for number in 1..=count {
      files.write("listing-{number}/front.jpg", blank)
      numbers.push(number)
      if number % 1000 == 0 { files.commit() }
    }

    rng.shuffle(edit numbers)
    start = Clock.monotonic()
    for number in numbers[count / 3..] { files.erase("listing-{number}/front.jpg") }
    time = Clock.monotonic() - start

    Console.print("{device_blocks} blocks: {time}, with {files.stats().files} files left")
    if FileSystem.mount().names().size != count / 3 { panic("the wrong number of files is left") }
    time
  }
}

fn main() {
  [argument] = Env.args() else panic("give the number of files")
  count = Size(argument.to_int() else panic("give the number of files"))
  (small, large) = (time_to_erase(1 << 28, count), time_to_erase(1 << 35, count))

  // This leaves room for a busy machine, and for the larger catalog's cache misses.
  if large > small * 5 + 1s { fail TooSlow {} }
}
