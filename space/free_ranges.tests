import random

// The plain version has a Bool for each block, which is true if it's free.
fn plain_runs(blocks: [Bool], is_free: Bool) -> List<Extent> {
  var runs = List<Extent>()
  for at, block in blocks {
    if block != is_free { continue }
    if at > 0 and blocks[at - 1] == is_free {
      runs[runs.size - 1].length += 1
    } else {
      runs.push(Extent { start: at, length: 1 })
    }
  }

  runs
}

test "free ranges agree with a Bool for each block" (seed: u32) {
  var rng = random.new(seed)
  size = rng.choice([1, 63, 64, 65, 128, 200, 700]) else panic("there are choices")
  var ranges = FreeRanges.new(Bitmap.all_free(size))
  var plain = List.filled(size, true), taken = List<Extent>()
  for _ in 0..80 {
    runs = plain_runs(plain, true)
    var whole = copy ranges.bitmap
    expect whole.mark(Extent { start: ranges.tail, length: size - ranges.tail }, :free)
    expect whole.runs(:free) == runs
    expect whole.runs(:used) == plain_runs(plain, false)
    expect ranges.longest() == (runs.map(run => run.length).max() else 0)
    expect whole.longest_run() == ranges.longest()
    expect FreeRanges.new(whole) == ranges

    length = 1 + rng.below(1 << rng.below(9))
    if rng.chance(0.7) and runs.first_where(run => run.length >= length) is some(fit) {
      extent = ranges.allocate(length)
      expect extent == Extent { start: fit.start, length }
      plain[extent.start..extent.end()].fill(false)
      taken.push(extent)
    } else if not taken.is_empty() {
      extent = taken.swap_remove(rng.below(taken.size))
      ranges.release(extent)
      plain[extent.start..extent.end()].fill(true)
    }
  }
}

test "a bitmap refuses to allocate or free a block twice, or one that it doesn't have" {
  var bitmap = Bitmap.all_free(100)
  expect bitmap.mark(Extent { start: 60, length: 10 }, :used)
  expect not bitmap.mark(Extent { start: 69, length: 2 }, :used)
  expect not bitmap.mark(Extent { start: 59, length: 2 }, :free)
  expect not bitmap.mark(Extent { start: 100, length: 1 }, :free)
}
