// What's known about a region's free space without loading it.

part proofs/summary

import ./model { are_free, can_mark, count_free, has_run, is_free, marked }

// `free` is exact. The region has a free run of at least `longest` blocks, and may have a longer
// one, since a range that's freed while the region isn't loaded may join its neighbors.
pub type Summary { pub readonly blocks: Size, pub readonly free: Size, pub readonly longest: Size }
  claim @longest <= @free <= @blocks
  // A free block is never hidden from the smallest request.
  claim @free == 0 or @longest >= 1

// Whether a summary is true of a region.
pub spec fn Summary.describes(self, region: [Bool]) -> Bool {
  region.size == @blocks and count_free(region) == @free and has_run(region, @longest)
}

pub fn Summary.all_free(blocks: Size) -> Summary {
  claim result.describes(model.all_free(blocks))

  Summary { blocks, free: blocks, longest: blocks }
}

// Returns the summary of a region that's known to have a run of `known_run` free blocks, or none if
// the numbers are impossible.
pub fn Summary.of(blocks: Size, free: Int, known_run: Size) -> Summary? {
  claim (result is not none) == (known_run <= free <= blocks)
  claim if result is some(summary) {
    summary.blocks == blocks and summary.free == free and summary.longest >= known_run
  }

  if not (known_run <= free <= blocks) { return none }

  // The used blocks can cut the free ones into only so many runs. This is what shows that a region
  // which was emptied a block at a time is in one piece again.
  most_runs = blocks - free + 1
  Summary { blocks, free, longest: max(known_run, free.ceil_div(most_runs)) }
}

pub fn Summary.rules_out(self, request: Size) -> Bool { request > @longest }

pub fn Summary.after_free(self, length: Size) -> Summary? {
  Summary.of(@blocks, @free + length, max(@longest, length))
}

pub fn Summary.after_allocation(self, length: Size, longest_left: Size) -> Summary? {
  Summary.of(@blocks, @free - length, longest_left)
}

// None of these ever makes a summary promise more than its region has, or refuses a true one.
pub proof fn of_is_true(region: [Bool], known_run: Size) {
  require region.size <= 1 << 30, has_run(region, known_run)
  claim Summary.of(region.size, count_free(region), known_run) is some(summary)
    and summary.describes(region)

  run_is_counted(region, known_run)
  free = count_free(region)
  sure_run = free.ceil_div(region.size - free + 1)
  prove are_free(region, 0, 0)
  if not has_run(region, sure_run) { short_runs_hold_few(region, sure_run, region.size) }
}

pub proof fn freeing_keeps_it_true(summary: Summary, region: [Bool], start: Size, length: Size) {
  spec after = marked(region, start, start + length, :free)

  require region.size <= 1 << 30,
    summary.describes(region),
    can_mark(region, start, start + length, :free)

  claim summary.after_free(length) is some(next) and next.describes(after)

  marking_is_counted(region, start, start + length, :free)
  prove are_free(after, start, start + length)

  of_is_true(after, max(summary.longest, length))
}

pub proof fn allocating_keeps_it_true(
  summary: Summary,
  region: [Bool],
  start: Size,
  length: Size,
  longest_left: Size,
) {
  spec after = marked(region, start, start + length, :used)

  require region.size <= 1 << 30,
    summary.describes(region),
    can_mark(region, start, start + length, :used)
  require has_run(after, longest_left)

  claim summary.after_allocation(length, longest_left) is some(next) and next.describes(after)

  marking_is_counted(region, start, start + length, :used)
  of_is_true(after, longest_left)
}
