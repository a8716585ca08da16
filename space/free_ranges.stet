// A loaded region's free ranges: its bitmap, under a tree that finds the first run of any length in
// logarithmic time. Ranges join and split without allocating, however fragmented the region is.

import ../disk/extent { Extent }
import ./bitmap { Bitmap }
import ./model { Use }

// The free runs in the blocks below a node: the one at each end, and the longest.
data Node { first: u32 = 0, last: u32 = 0, longest: u32 = 0 }

// Node 1 is the root, and node n has the children 2n and 2n + 1. The second half of the nodes are
// the leaves, one for each word of the bitmap.
//
// The run at the region's end, from `tail` on, is left out of the bitmap and the tree, so that
// filling a new region only moves that number. The block before it is never free.
pub type FreeRanges { bitmap: Bitmap, nodes: List<Node>, tail: Size }

pub fn FreeRanges.new(take bitmap: Bitmap) -> FreeRanges {
  require 1 <= bitmap.size <= 1 << 30

  tail = bitmap.take_run_before(bitmap.size)
  leaves = 1 << u64(bitmap.words.size - 1).bit_width()
  var ranges = FreeRanges { bitmap, nodes: List.filled(2 * leaves, Node {}), tail }
  if tail > 0 { ranges.refresh(0, tail) }
  ranges
}

pub fn FreeRanges.longest(self) -> Size { max(Size(@nodes[1].longest), @bitmap.size - @tail) }

// Takes `length` blocks from the front of the first run that's long enough.
pub inline fn FreeRanges.allocate(edit self, length: Size) -> Extent {
  require 1 <= length <= @longest()

  if length > @nodes[1].longest {
    @tail += length
    return Extent { start: @tail - length, length }
  }

  extent = Extent { start: @first_fit(length), length }
  @mark(extent, :used)
  @refresh(extent.start, extent.end())
  extent
}

pub fn FreeRanges.release(edit self, extent: Extent) {
  @mark(extent, :free)
  if extent.end() == @tail { @tail = @bitmap.take_run_before(@tail) }
  @refresh(min(extent.start, @tail), extent.end())
}

fn FreeRanges.mark(edit self, extent: Extent, use: Use) {
  if extent.end() > @tail or not @bitmap.mark(extent, use) {
    panic("a block was allocated or freed twice")
  }
}

fn FreeRanges.first_fit(self, length: Size) -> Int {
  leaves = @nodes.size / 2
  var node = 1, start = 0, half = leaves * 32
  while node < leaves {
    left = @nodes[2 * node]
    goes_right = left.longest < length
    if goes_right & (left.last + @nodes[2 * node + 1].first >= length) {
      return start + half - left.last
    }

    node = 2 * node + Int(goes_right)
    start += half * Int(goes_right)
    half /= 2
  }

  start + run_starts(@bitmap.words[node - leaves], length).trailing_zeros()
}

// Returns the bits of a word at which `length` set bits begin.
fn run_starts(word: u64, length: Int) -> u64 {
  var starts = word, covered = 1
  while covered < length {
    step = min(covered, length - covered)
    starts &= starts >> step
    covered += step
  }

  starts
}

// Brings the tree up to date with the bitmap's blocks from `start` to `end`.
fn FreeRanges.refresh(edit self, start: Int, end: Int) {
  leaves = @nodes.size / 2
  var low = leaves + start / 64, high = leaves + (end - 1) / 64, half: u32 = 64
  for node in low..=high { @nodes[node] = leaf(@bitmap.words[node - leaves]) }

  while low < high {
    low /= 2
    high /= 2
    for node in low..=high {
      @nodes[node] = parent(@nodes[2 * node], @nodes[2 * node + 1], half)
    }

    half *= 2
  }

  // From here there's one node on each level. If it hasn't changed, neither have those above it.
  while low > 1 {
    low /= 2
    fresh = parent(@nodes[2 * low], @nodes[2 * low + 1], half)
    if fresh == @nodes[low] { break }
    @nodes[low] = fresh
    half *= 2
  }
}

fn leaf(word: u64) -> Node {
  if word == u64.max_value() { return Node { first: 64, last: 64, longest: 64 } }

  var rest = word, longest = 0
  while rest != 0 {
    rest >>= rest.trailing_zeros()
    run = (~rest).trailing_zeros()
    longest = max(longest, run)
    rest >>= run
  }

  used = ~word
  Node { first: u32(used.trailing_zeros()), last: u32(used.leading_zeros()), longest: u32(longest) }
}

// Each child covers `half` blocks.
fn parent(left: Node, right: Node, half: u32) -> Node {
  Node {
    first: if left.first == half { half + right.first } else { left.first },
    last: if right.last == half { half + left.last } else { right.last },
    longest: max(max(left.longest, right.longest), left.last + right.first),
  }
}
