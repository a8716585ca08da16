// How the held blocks fit into the claims of ../region.stet.

part of region

spec fn is_held(held: [Extent], from: Int, to: Int, at: Int) -> Bool {
  any index in max(from, 0)..min(to, held.size) { held[index].start <= at < held[index].end() }
}

// The free blocks, without those of the held extents from `from` to `to`.
spec fn without(free: [Bool], held: [Extent], from: Int, to: Int) -> [Bool] {
  opaque

  claim result.size == free.size
  claim every at in 0..free.size { result[at] == (free[at] and not is_held(held, from, to, at)) }

  range_list(0, free.size).map(at => free[at] and not is_held(held, from, to, at))
}

spec fn are_apart(a: Extent, b: Extent) -> Bool { a.end() <= b.start or b.end() <= a.start }

// Whether the first `count` held extents are free, and no two overlap.
spec fn can_hold(free: [Bool], held: [Extent], count: Int) -> Bool {
  count <= held.size and every index in 0..count {
    held[index].length >= 1
      and can_mark(free, held[index].start, held[index].end(), :used)
      and every other in 0..index { are_apart(held[other], held[index]) }
  }
}

proof fn nothing_held(free: [Bool], held: [Extent]) {
  claim without(free, held, 0, 0) == free and without(free, held, held.size, held.size) == free
}

proof fn holds_next(free: [Bool], held: [Extent], index: Int) {
  require 0 <= index < held.size, can_hold(free, held, index), held[index].length >= 1

  spec extent = held[index]
  spec before = without(free, held, 0, index)
  claim can_hold(free, held, index + 1) == can_mark(before, extent.start, extent.end(), :used)
  claim without(free, held, 0, index + 1) == marked(before, extent.start, extent.end(), :used)
}

spec fn releases(free: [Bool], held: [Extent], index: Int) -> Bool {
  0 <= index < held.size
    and can_mark(without(free, held, index, held.size), held[index].start, held[index].end(), :free)
    and without(free, held, index + 1, held.size)
      == marked(without(free, held, index, held.size), held[index].start, held[index].end(), :free)
}

proof fn releases_next(free: [Bool], held: [Extent], index: Int) {
  require 0 <= index < held.size, can_hold(free, held, held.size)
  claim releases(free, held, index)
}

spec fn can_learn(known: Summary, usable: [Bool], longest: Size) -> Bool {
  known.longest <= longest
    and Summary.of(known.blocks, known.free, longest) is some(next)
    and next.describes(usable)
}

proof fn learning_stays_true(known: Summary, usable: [Bool], longest: Size) {
  require usable.size <= 1 << 30,
    known.describes(usable),
    has_run(usable, longest),
    not has_run(usable, longest + 1)
  claim can_learn(known, usable, longest)

  summary.of_is_true(usable, longest)
}

proof fn allocating_stays_true(
  before: Region,
  after: Region,
  log: [u8],
  extent: Extent,
  longest_left: Size,
) {
  require before.is_true_to(log), after.held == before.held, extent.length >= 1
  require before.summary.after_allocation(extent.length, longest_left) == after.summary
  require before.ranges is some(was)
    and after.ranges is some(now)
    and can_mark(was.blocks(), extent.start, extent.end(), :used)
    and now.blocks() == marked(was.blocks(), extent.start, extent.end(), :used)
    and has_run(now.blocks(), longest_left)
  claim after.is_true_to(log + record_of(extent, :used))

  if meaning(before.summary.blocks, log) is some(free) {
    usable = without(free, before.held, 0, before.held.size)
    left = marked(free, extent.start, extent.end(), :used)
    prove can_mark(usable, extent.start, extent.end(), :used)
    records.record_marks(before.summary.blocks, log, extent, :used)
    prove every held in before.held {
      every at in held.start..held.end() { not usable[at] and left[at] }
    }

    summary.allocating_keeps_it_true(
      before.summary, usable, extent.start, extent.length, longest_left,
    )
    prove after.agrees_with(left)
  }
}

proof fn holding_stays_true(before: Region, after: Region, log: [u8], extent: Extent) {
  require before.is_true_to(log),
    can_record(before.summary.blocks, log, extent, :free),
    extent.length >= 1
  require after.held == before.held + [extent],
    after.summary == before.summary,
    identical(after.ranges, before.ranges)
  claim after.is_true_to(log + record_of(extent, :free))

  if meaning(before.summary.blocks, log) is some(free) {
    more = marked(free, extent.start, extent.end(), :free)
    records.record_marks(before.summary.blocks, log, extent, :free)
    prove every held in before.held {
      are_apart(held, extent) or free[max(held.start, extent.start)]
    }

    prove can_hold(more, after.held, after.held.size)

    prove without(more, after.held, 0, after.held.size)
      == without(free, before.held, 0, before.held.size)
  }
}

// What `is_true_to` comes to for a region that has only a summary.
spec fn is_true_alone(known: Summary, log: [u8]) -> Bool {
  known.blocks <= 1 << 30
    and meaning(known.blocks, log) is some(free)
    and known.describes(free)
    and without(free, [], 0, 0) == free
}

proof fn redoing_stays_true(region: Region, log: [u8], extent: Extent, use: Use, run_left: Size) {
  require region.can_redo(log, extent, use, run_left)

  spec next = if use == :free {
    region.summary.after_free(extent.length)
  } else {
    region.summary.after_allocation(extent.length, run_left)
  }

  claim next is some(known) and is_true_alone(known, log + record_of(extent, use))

  if meaning(region.summary.blocks, log) is some(free) {
    nothing_held(free, region.held)
    records.record_marks(region.summary.blocks, log, extent, use)
    if use == :free {
      summary.freeing_keeps_it_true(region.summary, free, extent.start, extent.length)
    } else {
      summary.allocating_keeps_it_true(region.summary, free, extent.start, extent.length, run_left)
    }
  }
}
