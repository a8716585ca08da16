// The words that this folder's claims use. To them, a region is a list with a Bool for each block,
// which is true if the block is free. None of this is compiled, apart from `Use`.

pub type Use = free | used

pub spec fn is_free(blocks: [Bool], at: Int) -> Bool { 0 <= at < blocks.size and blocks[at] }

pub spec fn are_free(blocks: [Bool], from: Int, to: Int) -> Bool {
  every at in from..to { is_free(blocks, at) }
}

pub spec fn all_free(size: Int) -> [Bool] {
  opaque

  require size >= 0
  claim result.size == size and every at in 0..size { result[at] }

  range_list(0, size).map(_ => true)
}

// Whether `length` blocks in a row are free, somewhere between `from` and `to`.
pub spec fn has_run_in(blocks: [Bool], length: Int, from: Int, to: Int) -> Bool {
  any start in from..to - length + 1 { are_free(blocks, start, start + length) }
}

pub spec fn has_run(blocks: [Bool], length: Int) -> Bool {
  has_run_in(blocks, length, 0, blocks.size)
}

// No run of `length` free blocks starts between `from` and `to`.
pub spec fn no_run_starts(blocks: [Bool], length: Int, from: Int, to: Int) -> Bool {
  every start in from..to { not are_free(blocks, start, start + length) }
}

// Only free blocks can be marked as used, and only used ones as free.
pub spec fn can_mark(blocks: [Bool], from: Int, to: Int, use: Use) -> Bool {
  0 <= from <= to <= blocks.size and every at in from..to { blocks[at] == (use == :used) }
}

pub spec fn marked(blocks: [Bool], from: Int, to: Int, use: Use) -> [Bool] {
  opaque

  claim result.size == blocks.size
  claim every at in 0..blocks.size {
    result[at] == if from <= at < to { use == :free } else { blocks[at] }
  }

  range_list(0, blocks.size).map(at => if from <= at < to { use == :free } else { blocks[at] })
}

pub spec fn count_free(blocks: [Bool]) -> Int { blocks.count(is_set => is_set) }

pub proof fn shorter_run(blocks: [Bool], length: Int, shorter: Int) {
  require has_run(blocks, length), shorter <= length
  claim has_run(blocks, shorter)
}
