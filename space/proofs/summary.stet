// Counting arguments for ../summary.stet.

part of summary

proof fn marking_is_counted(region: [Bool], from: Int, to: Int, use: model.Use) {
  require can_mark(region, from, to, use)
  decreases to - from
  claim count_free(marked(region, from, to, use))
    == count_free(region) + if use == :free { to - from } else { from - to }

  if from == to {} else {
    marking_is_counted(region, from, to - 1, use)
    prove marked(region, from, to, use)
      == marked(region, from, to - 1, use).with_item_at(to - 1, use == :free)
  }
}

proof fn run_is_counted(region: [Bool], length: Int) {
  require has_run(region, length), length >= 0
  claim length <= count_free(region)

  prove every start in 0..region.size - length + 1 {
    if are_free(region, start, start + length) { length <= count_free(region) }
  } by {
    marking_is_counted(region, start, start + length, :used)
  }
}

// How many blocks in a row are free just before `end`.
spec fn run_before(region: [Bool], end: Int) -> Int {
  decreases end
  claim 0 <= result <= max(end, 0) and are_free(region, end - result, end)

  if is_free(region, end - 1) { run_before(region, end - 1) + 1 } else { 0 }
}

// Each used block ends a run, and with no run of `length`, each has fewer blocks than that.
proof fn short_runs_hold_few(region: [Bool], length: Int, end: Int) {
  require not has_run(region, length), length >= 1, 0 <= end <= region.size
  decreases end

  spec free = count_free(region[..end])
  claim run_before(region, end) < length
  claim free <= (length - 1) * (end - free) + run_before(region, end)

  if end > 0 { short_runs_hold_few(region, length, end - 1) }
}
