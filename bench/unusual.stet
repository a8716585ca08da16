// Times loads that are unlike the marketplace's, to show when tuning for that one slows others.

import random
import spacelog { FileSystem, Options }
import xxh
import spacelog/device { Device }
import spacelog/simulated { SimulatedDevice }

fn time<E>(title: Str, work: fn() fails E) fails E {
  start = Clock.monotonic()
  work()
  Console.print("{title}: {Clock.monotonic() - start}")
}

// Formats a small device, stores one file, and reads it after mounting.
fn one_file() {
  with Device = SimulatedDevice.new(1000) {
    var files = FileSystem.format()
    files.write("a", "a lamp")
    files.commit()
    files = FileSystem.mount()
    if files.read("a").size != 6 { panic("the file has changed") }
  }
}

// Writes, reads and deletes files of random bytes, whose names have nothing in common.
fn churn(options: Options, names: Int, name_size: Int, largest_file: Int, steps: Int) {
  var rng = random.new(1)
  noise = rng.bytes(largest_file)
  with Device = SimulatedDevice.new(1 << 20) {
    var files = FileSystem.format(options)
    for step in 1..=steps {
      name = xxh.xxh64("{rng.below(names)}").hex(16).repeat(name_size / 16)
      if files.size_of(name) is none or rng.chance(0.3) {
        files.write(name, noise[..rng.below(largest_file)])
      } else if rng.chance(0.5) {
        files.delete(name)
      } else {
        _ = files.read(name)
      }

      if step % 1000 == 0 { files.commit() }
      if step == steps / 2 { files = FileSystem.mount() }
    }
  }
}

fn main() {
  time("one file, 10,000 times", () => for _ in 0..10_000 { one_file() })
  time("no blank files", () => churn(Options {}, 10_000, 32, 64 << 10, 200_000))
  time("small files", () => churn(Options {}, 200_000, 32, 100, 1_000_000))
  time("long names", () => churn(Options {}, 50_000, 1024, 100, 300_000))
  time("small regions", () => churn(Options { region_blocks: 512 }, 50_000, 16, 20_000, 300_000))
  time("one region", () => churn(Options { region_blocks: 1 << 20 }, 200_000, 16, 100, 1_000_000))
}
