// A loaded region's free ranges: its bitmap, under a tree that finds the first run of any length.
// Ranges join and split without allocating, however fragmented the region is.

import ../disk/extent { Extent }
import ../problem { Problem }
import ./bitmap { Bitmap }
import ./model { Use, can_mark, has_run, is_free, marked, no_run_starts }
import ./run_tree { RunTree }

// The run at the region's end, from `tail` on, is left out of the bitmap and the tree, so that
// filling a new region only moves that number.
pub type FreeRanges { bitmap: Bitmap, tree: RunTree, tail: Size }
  claim @tail <= @bitmap.size and @tree.follows(@bitmap.words)
  // The block before the tail is never free, so the tail's run is as long as it can be.
  claim every at in @tail - 1..@bitmap.size { not is_free(@bitmap.blocks(), at) }

pub spec fn FreeRanges.blocks(self) -> [Bool] {
  marked(@bitmap.blocks(), @tail, @bitmap.size, :free)
}

pub fn FreeRanges.new(take bitmap: Bitmap) -> FreeRanges {
  require 1 <= bitmap.size <= 1 << 30
  claim result.blocks() == (old bitmap).blocks()

  tail = bitmap.take_run_before(bitmap.size)
  FreeRanges { tree: RunTree.new(bitmap, tail), bitmap, tail }
}

pub fn FreeRanges.longest(self) -> Size {
  claim has_run(@blocks(), result) and not has_run(@blocks(), result + 1)

  proof run_tree.longest_is_exact(@tree, @bitmap)
  proof runs_with_tail(self, @tree.longest())
  proof runs_with_tail(self, @bitmap.size - @tail)
  proof runs_with_tail(self, max(@tree.longest(), @bitmap.size - @tail) + 1)
  proof if has_run(@bitmap.blocks(), max(@tree.longest(), @bitmap.size - @tail) + 1) {
    model.shorter_run(
      @bitmap.blocks(),
      max(@tree.longest(), @bitmap.size - @tail) + 1,
      @tree.longest() + 1,
    )
  }

  max(@tree.longest(), @bitmap.size - @tail)
}

// Takes `length` blocks from the front of the first run that's long enough.
pub inline fn FreeRanges.allocate(edit self, length: Size) -> Extent {
  require 1 <= length <= @longest()
  spec before = (old self).blocks()
  claim result.length == length and can_mark(before, result.start, result.end(), :used)
  claim no_run_starts(before, length, 0, result.start)
  claim @blocks() == marked(before, result.start, result.end(), :used)

  // No run joins the tail, so the tree's first fit is the region's.
  proof runs_before_tail(self, length)
  if length > @tree.longest() {
    proof run_tree.longest_is_exact(@tree, @bitmap)

    @tail += length
    return Extent { start: @tail - length, length }
  }

  extent = Extent { start: @tree.first_fit(@bitmap, length), length }
  mark(edit @bitmap, @tail, extent, :used)
  @tree.refresh(@bitmap, extent.start, extent.end())
  extent
}

// Takes the first free block that isn't from `from` to `to`, if there is one. This sets aside each
// free block that it passes, so the range has to be short.
pub fn FreeRanges.allocate_outside(edit self, from: Int, to: Int) -> Extent? {
  spec before = (old self).blocks()
  claim succeeds and match result {
    some(extent) => extent.length == 1
      and not (from <= extent.start < to)
      and can_mark(before, extent.start, extent.end(), :used)
      and @blocks() == marked(before, extent.start, extent.end(), :used)
    none => @blocks() == before and every at in 0..before.size { not before[at] or from <= at < to }
  }

  if @longest() == 0 { return none }
  first = @allocate(1)
  if not (from <= first.start < to) { return first }

  // allow(may-not-terminate): each level has taken another of the range's free blocks.
  found = @allocate_outside(from, to)
  @release(first)
  found
}

// The extent may have come from the device, so this fails unless all of it is in use.
pub fn FreeRanges.release(edit self, extent: Extent) {
  require extent.length >= 1
  spec before = (old self).blocks()
  claim succeeds == can_mark(before, extent.start, extent.end(), :free)
  claim if succeeds {
    @blocks() == marked(before, extent.start, extent.end(), :free)
  }

  if extent.end() > @tail or not @bitmap.is_used(extent) { fail Problem.damaged }
  mark(edit @bitmap, @tail, extent, :free)
  if extent.end() == @tail { @tail = @bitmap.take_run_before(@tail) }
  @tree.refresh(@bitmap, min(extent.start, @tail), extent.end())
}

fn mark(edit bitmap: Bitmap, tail: Size, extent: Extent, use: Use) {
  if extent.end() > tail or not bitmap.mark(extent, use) {
    panic("a block was allocated or freed twice")
  }
}

proof fn runs_before_tail(ranges: FreeRanges, length: Int) {
  require length >= 1
  claim every start in 0..ranges.tail {
    model.are_free(ranges.blocks(), start, start + length)
      == model.are_free(ranges.bitmap.blocks(), start, start + length)
  }

  prove not is_free(ranges.blocks(), ranges.tail - 1)
    and not is_free(ranges.bitmap.blocks(), ranges.tail - 1)
}

proof fn runs_with_tail(ranges: FreeRanges, length: Int) {
  require length >= 0
  claim has_run(ranges.blocks(), length)
    == (has_run(ranges.bitmap.blocks(), length) or length <= ranges.bitmap.size - ranges.tail)

  prove length > ranges.bitmap.size - ranges.tail
    or model.are_free(ranges.blocks(), ranges.tail, ranges.tail + length)
}
