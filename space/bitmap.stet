// Which blocks are free, at one bit each. A log is replayed into one of these, in memory only.

import ../disk/extent { Extent }

// A set bit is a free block. The bits past `size` stay clear.
pub type Bitmap { pub readonly size: Size, pub readonly words: List<u64> }

pub type Use = free | used

pub fn Bitmap.all_free(size: Size) -> Bitmap {
  var words = List.filled(size / 64, u64.max_value())
  if size % 64 > 0 { words.push(low_bits(size % 64)) }
  Bitmap { size, words }
}

fn low_bits(count: Int) -> u64 {
  require 1 <= count <= 64

  u64.max_value() >> (64 - count)
}

// Changes an extent's blocks to `use`. Returns false if any of them is that already, or is outside
// the bitmap. The bitmap may then be partly changed.
pub fn Bitmap.mark(edit self, extent: Extent, use: Use) -> Bool {
  if extent.end() > @size { return false }

  var at: Int = extent.start
  while at < extent.end() {
    count = min(64 - at % 64, extent.end() - at)
    mask = low_bits(count) << (at % 64)
    edit word = @words[at / 64]
    if (word & mask) != (if use == :used { mask } else { 0 }) { return false }
    word ^= mask
    at += count
  }

  true
}

// Marks the free run that ends at `end` as used, and returns its start. The run may be empty.
pub fn Bitmap.take_run_before(edit self, end: Size) -> Size {
  require end <= @size

  var start = end
  while start > 0 {
    below = (start - 1) % 64 + 1
    edit word = @words[(start - 1) / 64]
    count = (~(word <<% (64 - below))).leading_zeros()
    if count == 0 { break }
    word ^= low_bits(count) << (below - count)
    start -= count
  }

  start
}

pub fn Bitmap.count_free(self) -> Int { @words.sum(word => word.count_ones()) }

// Returns every run of blocks that have this use, in order, and each as long as it can be.
pub fn Bitmap.runs(self, use: Use) -> List<Extent> {
  other: Use = if use == :free { :used } else { :free }
  var runs = List<Extent>(), start = @find(0, use)
  while start < @size {
    end = @find(start, other)
    runs.push(Extent { start, length: end - start })
    start = @find(end, use)
  }

  runs
}

// Returns the first block from `from` on that has this use, or the size if there's none.
fn Bitmap.find(self, from: Int, use: Use) -> Int {
  var at = from
  while at < @size {
    word = @words[at / 64]
    matches = (if use == :free { word } else { ~word }) >> (at % 64)
    if matches != 0 { return at + matches.trailing_zeros() }
    at += 64 - at % 64
  }

  @size
}
