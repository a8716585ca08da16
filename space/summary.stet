// What's known about a region's free space without loading it.

// `free` is exact. The region has a free run of at least `longest` blocks, and may have a longer
// one, since a range that's freed while the region isn't loaded may join its neighbors.
pub type Summary { pub readonly blocks: Size, pub readonly free: Size, pub readonly longest: Size }
  claim @longest <= @free <= @blocks
  // A free block is never hidden from the smallest request.
  claim @free == 0 or @longest >= 1

pub fn Summary.all_free(blocks: Size) -> Summary {
  Summary { blocks, free: blocks, longest: blocks }
}

// Returns the summary of a region that's known to have a run of `known_run` free blocks, or none if
// the numbers are impossible.
pub fn Summary.of(blocks: Size, free: Int, known_run: Size) -> Summary? {
  claim (result is not none) == (known_run <= free <= blocks)
  claim if result is some(summary) {
    summary.blocks == blocks and summary.free == free and summary.longest >= known_run
  }

  if not (known_run <= free <= blocks) { return none }

  // The used blocks can cut the free ones into only so many runs. This is what shows that a region
  // which was emptied a block at a time is in one piece again.
  most_runs = blocks - free + 1
  Summary { blocks, free, longest: max(known_run, free.ceil_div(most_runs)) }
}

pub fn Summary.rules_out(self, request: Size) -> Bool { request > @longest }

pub fn Summary.after_free(self, length: Size) -> Summary? {
  Summary.of(@blocks, @free + length, max(@longest, length))
}

pub fn Summary.after_allocation(self, length: Size, longest_left: Size) -> Summary? {
  Summary.of(@blocks, @free - length, longest_left)
}
