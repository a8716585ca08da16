// Which blocks are free, at one bit each. A log is replayed into one of these, in memory only.

part proofs/bitmap

import ../disk/bit_rows { bit_at, finds_first_match }
import ../disk/extent { Extent }
import ./model { Use, are_free, can_mark, has_run, is_free, marked, no_run_starts }

// A set bit is a free block.
pub type Bitmap { pub readonly size: Size, pub readonly words: List<u64> }
  claim @words.size == (@size + 63) / 64
  claim every at in @size..64 * @words.size { not bit_at(@words, at) }

// The words that have none of the blocks from `from` to `to` are the same.
pub spec fn differ_only_at(words: [u64], before: [u64], from: Int, to: Int) -> Bool {
  words.size == before.size and every index in 0..words.size {
    from / 64 <= index < (to + 63) / 64 or words[index] == before[index]
  }
}

pub spec fn Bitmap.blocks(self) -> [Bool] {
  opaque

  claim result.size == @size and every at in 0..@size { result[at] == bit_at(@words, at) }

  range_list(0, @size).map(at => bit_at(@words, at))
}

pub fn Bitmap.all_free(size: Size) -> Bitmap {
  claim result.size == size and result.blocks() == model.all_free(size)

  var words = List.filled(size / 64, u64.max_value())
  if size % 64 > 0 { words.push(low_bits(size % 64)) }
  Bitmap { size, words }
}

fn low_bits(count: Int) -> u64 {
  require 1 <= count <= 64
  claim every k in 0..64 { has_bit(result, k) == (k < count) }

  u64.max_value() >> (64 - count)
}

// Changes an extent's blocks to `use`. Returns false if any of them is that already, or is outside
// the bitmap. The bitmap may then be partly changed.
pub fn Bitmap.mark(edit self, extent: Extent, use: Use) -> Bool {
  claim @size == old @size
  claim result == can_mark((old self).blocks(), extent.start, extent.end(), use)
  claim if result {
    @blocks() == marked((old self).blocks(), extent.start, extent.end(), use)
  }

  claim differ_only_at(@words, old @words, extent.start, extent.end())

  if extent.end() > @size { return false }

  spec before = @words
  var at: Int = extent.start
  while at < extent.end() {
    invariant extent.start <= at <= extent.end() and is_flipped(@words, before, extent.start, at)

    count = min(64 - at % 64, extent.end() - at)
    mask = low_bits(count) << (at % 64)
    proof tests_mask(@words, at, count, mask, use == :used)
    edit word = @words[at / 64]
    if (word & mask) != (if use == :used { mask } else { 0 }) { return false }
    word ^= mask
    at += count
  }

  true
}

// Marks the free run that ends at `end` as used, and returns its start. The run may be empty.
pub fn Bitmap.take_run_before(edit self, end: Size) -> Size {
  require end <= @size
  spec before = (old self).blocks()
  claim result <= end and are_free(before, result, end) and not is_free(before, result - 1)
  claim @size == old @size and @blocks() == marked(before, result, end, :used)
  claim differ_only_at(@words, old @words, result, end)

  spec words = @words
  var start = end
  while start > 0 {
    invariant start <= end and is_flipped(@words, words, start, end)
    invariant every block in start..end { bit_at(words, block) }

    below = (start - 1) % 64 + 1
    proof finds_run_before(@words, start)
    spec now = @words
    edit word = @words[(start - 1) / 64]
    count = (~(word <<% (64 - below))).leading_zeros()
    if count == 0 { break }
    proof flips_mask(now, start - count, count, mask_of(below - count, count))
    word ^= low_bits(count) << (below - count)
    start -= count
  }

  start
}

// Whether all of an extent is in use.
pub fn Bitmap.is_used(self, extent: Extent) -> Bool {
  require extent.end() <= @size
  claim result == can_mark(@blocks(), extent.start, extent.end(), :free)

  @find(extent.start, extent.end(), :free) == extent.end()
}

pub fn Bitmap.count_free(self) -> Int {
  claim result == model.count_free(@blocks())

  proof ones_are_free_blocks(self, @words.size)
  @words.sum(word => word.count_ones())
}

// Where the run before number `index` ends, or 0 for the first.
pub spec fn end_before(runs: [Extent], index: Int) -> Int {
  if 0 < index <= runs.size { runs[index - 1].start + runs[index - 1].length } else { 0 }
}

pub spec fn have_use(blocks: [Bool], from: Int, to: Int, is_free: Bool) -> Bool {
  0 <= from <= to <= blocks.size and every at in from..to { blocks[at] == is_free }
}

// Each run has this use, and the blocks between it and the run before it don't. No two runs touch.
pub spec fn are_runs(runs: [Extent], blocks: [Bool], use: Use) -> Bool {
  every index, run in runs {
    run.length > 0
      and (index == 0 or end_before(runs, index) < run.start)
      and have_use(blocks, end_before(runs, index), run.start, use == :used)
      and have_use(blocks, run.start, run.start + run.length, use == :free)
  }
}

// Returns every run of blocks that have this use, in order, and each as long as it can be.
pub fn Bitmap.runs(self, use: Use) -> List<Extent> {
  claim are_runs(result, @blocks(), use)
  claim have_use(@blocks(), end_before(result, result.size), @size, use == :used)

  other: Use = if use == :free { :used } else { :free }
  var runs = List<Extent>(), start = @find(0, @size, use)
  while start < @size {
    // The runs so far are right, and no block between the last of them and `start` has this use.
    invariant are_runs(runs, @blocks(), use)
    invariant have_use(@blocks(), end_before(runs, runs.size), start, use == :used)
    invariant start == @size
      or (@blocks()[start] == (use == :free)
        and (runs.size == 0 or end_before(runs, runs.size) < start))

    end = @find(start, @size, other)
    runs.push(Extent { start, length: end - start })
    start = @find(end, @size, use)
  }

  runs
}

pub fn Bitmap.longest_run(self) -> Size {
  claim has_run(@blocks(), result) and not has_run(@blocks(), result + 1)

  var longest: Size = 0, at = 0
  while at < @size {
    invariant 0 <= at <= @size
      and has_run(@blocks(), longest)
      and no_run_starts(@blocks(), longest + 1, 0, at)

    start = @find(at, @size, :free)
    at = @find(start, @size, :used)
    prove are_free(@blocks(), start, at) and not is_free(@blocks(), at)
    longest = max(longest, at - start)
  }

  longest
}

// Returns the first block between `from` and `to` that has this use, or `to` if there's none.
fn Bitmap.find(self, from: Int, to: Int, use: Use) -> Int {
  proved require 0 <= from <= to <= @size
  claim result <= to and have_use(@blocks(), from, result, use == :used)
  claim result == to or @blocks()[result] == (use == :free)

  var at = from
  while at < to {
    invariant from <= at and every block in from..at { bit_at(@words, block) == (use == :used) }

    word = @words[at / 64]
    matches = (if use == :free { word } else { ~word }) >> (at % 64)
    proof finds_first_match(@words, at, use == :free, matches)
    if matches != 0 { return min(at + matches.trailing_zeros(), to) }
    at += 64 - at % 64
  }

  to
}
