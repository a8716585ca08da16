// Why each node of ../run_tree.stet is right about the blocks below it.

part of run_tree

// What a node means, if it's over the blocks from `from` to `to`.
spec fn describes(node: Node, blocks: [Bool], from: Int, to: Int) -> Bool {
  node.first <= to - from
    and node.last <= to - from
    and are_free(blocks, from, from + node.first)
    and (from + node.first == to or not is_free(blocks, from + node.first))
    and are_free(blocks, to - node.last, to)
    and (to - node.last == from or not is_free(blocks, to - node.last - 1))
    and has_run_in(blocks, node.longest, from, to)
    and no_run_starts(blocks, node.longest + 1, from, to - node.longest)
}

spec fn joins(node: Node, left: Node, right: Node, half: Int) -> Bool {
  node.first == (if left.first == half { half + right.first } else { Int(left.first) })
    and node.last == (if right.last == half { half + left.last } else { Int(right.last) })
    and node.longest
      == max(max(Int(left.longest), Int(right.longest)), Int(left.last) + right.first)
}

// The tree's shape.

spec fn can_halve_to_one(n: Int) -> Bool {
  decreases n

  n == 1 or (n > 1 and n % 2 == 0 and can_halve_to_one(n / 2))
}

spec fn is_shape(nodes: Int) -> Bool {
  2 <= nodes <= 1 << 25 and nodes % 2 == 0 and can_halve_to_one(nodes / 2)
}

// How many blocks are below a node.
spec fn width(leaves: Int, node: Int) -> Int {
  decreases leaves - node
  claim result >= 64 and result % 64 == 0

  if 1 <= node < leaves { 2 * width(leaves, 2 * node) } else { 64 }
}

// The first block below a node.
spec fn start_of(leaves: Int, node: Int) -> Int {
  decreases leaves - node
  claim node < 1 or result >= 0

  if 1 <= node < leaves { start_of(leaves, 2 * node) } else { 64 * (node - leaves) }
}

spec fn is_joined(nodes: [Node], node: Int) -> Bool {
  1 <= node < nodes.size / 2
    and joins(nodes[node], nodes[2 * node], nodes[2 * node + 1], width(nodes.size / 2, 2 * node))
}

spec fn is_joined_except(nodes: [Node], low: Int, high: Int) -> Bool {
  every node in 1..nodes.size / 2 { low <= node <= high or is_joined(nodes, node) }
}

spec fn has_same_leaves(nodes: [Node], before: [Node]) -> Bool {
  nodes.size == before.size
    and every node in nodes.size / 2..nodes.size { nodes[node] == before[node] }
}

// A level's nodes are those from `level` to twice that.
spec fn is_level(leaves: Int, level: Int, blocks: Int) -> Bool {
  1 <= level <= leaves
    and can_halve_to_one(level)
    and every node in level..2 * level { width(leaves, node) == blocks }
}

proof fn level_above(leaves: Int, level: Int, blocks: Int) {
  require is_level(leaves, level, blocks), level > 1
  claim level % 2 == 0 and is_level(leaves, level / 2, 2 * blocks)
}

proof fn leaves_suffice(words: Int) {
  require 1 <= words <= 1 << 24

  spec leaves = 1 << u64(words - 1).bit_width()
  claim words <= leaves <= 1 << 24 by bits
  claim can_halve_to_one(leaves)
}

proof fn neighbors_touch(leaves: Int, node: Int) {
  require can_halve_to_one(leaves), 1 <= node, not can_halve_to_one(node + 1)
  decreases leaves - node
  claim width(leaves, node + 1) == width(leaves, node)
  claim start_of(leaves, node + 1) == start_of(leaves, node) + width(leaves, node)

  if node < leaves {
    neighbors_touch(leaves, 2 * node)
    neighbors_touch(leaves, 2 * node + 1)
  }
}

proof fn root_covers_all(leaves: Int) {
  require can_halve_to_one(leaves)
  claim start_of(leaves, 1) == 0 and width(leaves, 1) == 64 * leaves

  first_nodes_cover_all(leaves, leaves)
}

proof fn first_nodes_cover_all(leaves: Int, level: Int) {
  require can_halve_to_one(level), level <= leaves
  decreases level
  claim start_of(leaves, 1) == start_of(leaves, level)
    and width(leaves, 1) == level * width(leaves, level)

  if level > 1 { first_nodes_cover_all(leaves, level / 2) }
}

// The leaves.

spec fn bits_of(word: u64) -> [Bool] {
  opaque

  claim result.size == 64 and every k in 0..64 { result[k] == has_bit(word, k) }

  range_list(0, 64).map(k => has_bit(word, k))
}

spec fn is_leaf(node: Node, word: u64) -> Bool {
  opaque

  describes(node, bits_of(word), 0, 64)
}

spec fn bits_from(word: u64, first: Int) -> u64 {
  if 0 <= first < 64 { word >> first } else { 0 }
}

spec fn are_run_starts(starts: u64, word: u64, length: Int) -> Bool {
  every k in 0..64 { has_bit(starts, k) == are_free(bits_of(word), k, k + length) }
}

proof fn blank_leaf() { claim is_leaf(Node {}, 0) }

proof fn blank_word(words: [u64], index: Int) {
  require 0 <= index < words.size, every at in 64 * index..64 * index + 64 { not bit_at(words, at) }
  claim words[index] == 0
}

proof fn runs_overlap(starts: u64, word: u64, covered: Int, step: Int) {
  require are_run_starts(starts, word, covered), 1 <= step <= covered, step < 64
  claim are_run_starts(starts & (starts >> step), word, covered + step)
}

proof fn ends_of_word(word: u64) {
  spec first = (~word).trailing_zeros()
  spec last = (~word).leading_zeros()
  claim are_free(bits_of(word), 0, first) and not is_free(bits_of(word), first)
  claim are_free(bits_of(word), 64 - last, 64) and not is_free(bits_of(word), 63 - last)
  claim word != u64.max_value() or (first == 64 and last == 64)
  claim has_run_in(bits_of(word), 0, 0, 64)

  prove every k in 0..64 {
    if k < first or k >= 64 - last { has_bit(word, k) }
  } by bits
}

proof fn next_run(word: u64, done: Int, longest: Int) {
  spec rest = bits_from(word, done)
  spec start = done + rest.trailing_zeros()
  spec run = (~bits_from(word, start)).trailing_zeros()

  require word != u64.max_value(), 0 <= done <= 64, rest != 0, 0 <= longest
  require no_run_starts(bits_of(word), longest + 1, 0, done)

  claim start + run <= 64 and run < 64 and has_run_in(bits_of(word), run, 0, 64)
  claim bits_from(word, start) == rest >> rest.trailing_zeros()
  claim bits_from(word, start + run) == bits_from(word, start) >> run
  claim no_run_starts(bits_of(word), max(longest, run) + 1, 0, start + run)

  run_at(word, start)
  prove are_free(bits_of(word), start, start + run)
  prove not is_free(bits_of(word), start + run)
  prove every k in done..start { not is_free(bits_of(word), k) }
}

proof fn run_at(word: u64, start: Int) {
  spec run = (~bits_from(word, start)).trailing_zeros()

  require word != u64.max_value(), 0 <= start < 64

  claim start + run <= 64
    and run < 64
    and bits_from(word, start + run) == bits_from(word, start) >> run by bits
  claim every k in 0..64 {
    if start <= k < start + run { has_bit(word, k) }
  } by bits

  claim not has_bit(word, start + run) by bits
}

proof fn no_more_runs(word: u64, done: Int, longest: Int) {
  require 0 <= done <= 64, bits_from(word, done) == 0, 0 <= longest
  claim no_run_starts(bits_of(word), longest + 1, done, 64)
}

// From the leaves up.

spec fn is_copy(bits: [Bool], blocks: [Bool], start: Int) -> Bool {
  bits.size == 64 and every k in 0..64 { is_free(bits, k) == is_free(blocks, start + k) }
}

proof fn run_is_copied(bits: [Bool], blocks: [Bool], start: Int, from: Int, to: Int) {
  require is_copy(bits, blocks, start), 0 <= from, to <= 64
  claim are_free(bits, from, to) == are_free(blocks, start + from, start + to)
}

proof fn word_is_copied(bitmap: Bitmap, index: Int) {
  require 0 <= index
  claim is_copy(bits_of(bitmap.words.get(index) else 0), bitmap.blocks(), 64 * index)

  prove every k in 0..64 {
    bit_at(bitmap.words, 64 * index + k) == has_bit(bitmap.words.get(index) else 0, k)
  }
}

proof fn leaf_is_copied(node: Node, bits: [Bool], blocks: [Bool], start: Int) {
  require is_copy(bits, blocks, start), describes(node, bits, 0, 64)
  claim describes(node, blocks, start, start + 64)

  prove every from in start..start + 64 - node.longest {
    not are_free(blocks, from, from + node.longest + 1)
  } by {
    run_is_copied(bits, blocks, start, from - start, from - start + node.longest + 1)
  }
}

proof fn node_is_right(tree: RunTree, bitmap: Bitmap, node: Int) {
  spec leaves = tree.nodes.size / 2
  spec start = start_of(leaves, node)

  require tree.follows(bitmap.words), 1 <= node < tree.nodes.size
  decreases 2 * leaves - node

  claim describes(tree.nodes[node], bitmap.blocks(), start, start + width(leaves, node))

  if node < leaves {
    node_is_right(tree, bitmap, 2 * node)
    node_is_right(tree, bitmap, 2 * node + 1)
    neighbors_touch(leaves, 2 * node)
  } else {
    word = bitmap.words.get(node - leaves) else 0
    word_is_copied(bitmap, node - leaves)
    leaf_is_copied(tree.nodes[node], bits_of(word), bitmap.blocks(), start)
  }
}

proof fn children_are_right(tree: RunTree, bitmap: Bitmap, node: Int) {
  spec leaves = tree.nodes.size / 2
  spec start = start_of(leaves, node)
  spec half = width(leaves, 2 * node)

  require tree.follows(bitmap.words), 1 <= node < leaves

  claim is_joined(tree.nodes, node)
    and width(leaves, 2 * node + 1) == half
    and start_of(leaves, 2 * node + 1) == start + half
  claim describes(tree.nodes[2 * node], bitmap.blocks(), start, start + half)
  claim describes(tree.nodes[2 * node + 1], bitmap.blocks(), start + half, start + 2 * half)

  node_is_right(tree, bitmap, 2 * node + 1)
  neighbors_touch(leaves, 2 * node)
}

proof fn fits_in_leaf(tree: RunTree, bitmap: Bitmap, node: Int, length: Int) {
  spec index = node - tree.nodes.size / 2
  spec bits = bits_of(bitmap.words.get(index) else 0)

  require tree.follows(bitmap.words),
    tree.nodes.size / 2 <= node < tree.nodes.size,
    1 <= length <= tree.nodes[node].longest

  claim index < bitmap.words.size and length <= 64 and has_run(bits, length)
  claim every first in 0..65 - length {
    if are_free(bits, first, first + length) and no_run_starts(bits, length, 0, first) {
      are_free(bitmap.blocks(), 64 * index + first, 64 * index + first + length)
        and no_run_starts(bitmap.blocks(), length, 64 * index, 64 * index + first)
    }
  }

  word_is_copied(bitmap, index)
  model.shorter_run(bits, tree.nodes[node].longest, length)
  prove every from in 64 * index..64 * index + 65 - length {
    are_free(bitmap.blocks(), from, from + length)
      == are_free(bits, from - 64 * index, from - 64 * index + length)
  }
}
