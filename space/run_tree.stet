// A tree over a bitmap, which finds the first free run of any length in logarithmic time.

part proofs/run_tree

import ../disk/bit_rows { bit_at, takes_lowest_bit }
import ./bitmap { Bitmap }
import ./model { are_free, has_run, has_run_in, is_free, no_run_starts }

// The free runs in the blocks below a node: the one at each end, and the longest.
data Node { first: u32 = 0, last: u32 = 0, longest: u32 = 0 }

// Node 1 is the root, and node n has the children 2n and 2n + 1. The second half of the nodes are
// the leaves, one for each word of the bitmap.
pub type RunTree { nodes: List<Node> }
  claim is_shape(@nodes.size) and every node in 1..@nodes.size / 2 { is_joined(@nodes, node) }

// Whether the tree is up to date with a bitmap's words, apart from those from `from` to `to`.
pub spec fn RunTree.follows_except(self, words: [u64], from: Int, to: Int) -> Bool {
  words.size <= @nodes.size / 2 and every index in 0..@nodes.size / 2 {
    from <= index < to or is_leaf(@nodes[@nodes.size / 2 + index], words.get(index) else 0)
  }
}

pub spec fn RunTree.follows(self, words: [u64]) -> Bool { @follows_except(words, 0, 0) }

// All the blocks from `end` on have to be in use.
pub fn RunTree.new(bitmap: Bitmap, end: Size) -> RunTree {
  require 1 <= bitmap.size <= 1 << 30, end <= bitmap.size
  proved require every at in end..bitmap.size { not bitmap.blocks()[at] }
  claim result.follows(bitmap.words)

  leaves = 1 << u64(bitmap.words.size - 1).bit_width()
  proof leaves_suffice(bitmap.words.size)
  proof blank_leaf()
  prove every index in (end + 63) / 64..bitmap.words.size { bitmap.words[index] == 0 } by {
    blank_word(bitmap.words, index)
  }

  var tree = RunTree { nodes: List.filled(2 * leaves, Node {}) }
  if end > 0 { tree.refresh(bitmap, 0, end) }
  tree
}

pub inline fn RunTree.longest(self) -> Size { @nodes[1].longest }

pub proof fn longest_is_exact(tree: RunTree, bitmap: Bitmap) {
  require tree.follows(bitmap.words)
  claim has_run(bitmap.blocks(), tree.longest())
    and not has_run(bitmap.blocks(), tree.longest() + 1)

  root_covers_all(tree.nodes.size / 2)
  node_is_right(tree, bitmap, 1)
}

// Returns where the first run of `length` free blocks starts.
pub fn RunTree.first_fit(self, bitmap: Bitmap, length: Size) -> Int {
  proved require @follows(bitmap.words), 1 <= length <= @longest()
  claim result >= 0 and are_free(bitmap.blocks(), result, result + length)
  claim no_run_starts(bitmap.blocks(), length, 0, result)

  leaves = @nodes.size / 2
  proof root_covers_all(leaves)
  var node = 1, start = 0, half = leaves * 32
  while node < leaves {
    invariant 1 <= node < 2 * leaves and @nodes[node].longest >= length
    invariant start == start_of(leaves, node) and 2 * half == width(leaves, node)
    invariant no_run_starts(bitmap.blocks(), length, 0, start)

    proof children_are_right(self, bitmap, node)
    left = @nodes[2 * node]
    goes_right = left.longest < length
    if goes_right & (left.last + @nodes[2 * node + 1].first >= length) {
      return start + half - left.last
    }

    node = 2 * node + Int(goes_right)
    start += half * Int(goes_right)
    half /= 2
  }

  proof fits_in_leaf(self, bitmap, node, length)
  start + first_run(bitmap.words[node - leaves], length)
}

// Returns the first bit of a word at which `length` set bits begin.
fn first_run(word: u64, length: Int) -> Int {
  proved require 1 <= length <= 64, has_run(bits_of(word), length)
  claim are_free(bits_of(word), result, result + length)
    and no_run_starts(bits_of(word), length, 0, result)

  var starts = word, covered = 1
  while covered < length {
    step = min(covered, length - covered)
    proof runs_overlap(starts, word, covered, step)
    starts &= starts >> step
    covered += step
  }

  starts.trailing_zeros()
}

// Brings the tree up to date with the bitmap's blocks from `start` to `end`.
pub fn RunTree.refresh(edit self, bitmap: Bitmap, start: Int, end: Int) {
  proved require 0 <= start < end <= bitmap.size,
    @follows_except(bitmap.words, start / 64, (end + 63) / 64)
  claim @follows(bitmap.words)

  leaves = @nodes.size / 2
  var low = leaves + start / 64, high = leaves + (end - 1) / 64, half: u32 = 64
  for node in low..high + 1 { @nodes[node] = leaf(bitmap.words[node - leaves]) }

  spec with_leaves = @nodes
  spec var level = leaves
  while low < high {
    invariant has_same_leaves(@nodes, with_leaves) and is_level(leaves, level, half)
    invariant level <= low <= high < 2 * level and is_joined_except(@nodes, low / 2, high / 2)

    spec level /= 2
    low /= 2
    high /= 2
    for node in low..high + 1 {
      invariant has_same_leaves(@nodes, with_leaves)
      invariant every other in 1..leaves {
        node <= other <= high or low / 2 <= other <= high / 2 or is_joined(@nodes, other)
      }

      @nodes[node] = parent(@nodes[2 * node], @nodes[2 * node + 1], half)
    }

    half *= 2
  }

  // From here there's one node on each level. If it hasn't changed, neither have those above it.
  while low > 1 {
    invariant has_same_leaves(@nodes, with_leaves) and is_level(leaves, level, half)
    invariant level <= low < 2 * level and is_joined_except(@nodes, low / 2, low / 2)

    proof level_above(leaves, level, half)
    spec level /= 2
    low /= 2
    fresh = parent(@nodes[2 * low], @nodes[2 * low + 1], half)
    if fresh == @nodes[low] { break }
    @nodes[low] = fresh
    half *= 2
  }
}

fn leaf(word: u64) -> Node {
  claim is_leaf(result, word)

  proof ends_of_word(word)
  if word == u64.max_value() { return Node { first: 64, last: 64, longest: 64 } }

  var rest = word, longest = 0
  spec var done = 0
  while rest != 0 {
    invariant 0 <= done <= 64 and rest == bits_from(word, done)
    invariant 0 <= longest <= 64 and has_run_in(bits_of(word), longest, 0, 64)

    proof next_run(word, done, longest)
    spec done += rest.trailing_zeros()
    rest >>= rest.trailing_zeros()
    run = (~rest).trailing_zeros()
    longest = max(longest, run)
    rest >>= run
    spec done += run
  }

  proof no_more_runs(word, done, longest)
  used = ~word
  Node { first: u32(used.trailing_zeros()), last: u32(used.leading_zeros()), longest: u32(longest) }
}

// Each child covers `half` blocks.
fn parent(left: Node, right: Node, half: u32) -> Node {
  claim joins(result, left, right, half)

  Node {
    first: if left.first == half { half + right.first } else { left.first },
    last: if right.last == half { half + left.last } else { right.last },
    longest: max(max(left.longest, right.longest), left.last + right.first),
  }
}
