test "a summary never promises a run that isn't there, in any region of ten blocks" {
  for pattern in 0..1 << 10 {
    var free = 0, run = 0, longest = 0
    for block in 0..10 {
      run = if ((pattern >> block) & 1) == 1 { run + 1 } else { 0 }
      free += min(run, 1)
      longest = max(longest, run)
    }

    summary = Summary.of(10, free, 0) else panic("the numbers are possible")
    expect summary.rules_out(longest + 1)
  }
}

test "a region that's emptied a block at a time is known to be whole again" {
  var summary = Summary.of(100, 0, 0) else panic("the numbers are possible")
  for _ in 0..100 {
    summary = summary.after_free(1) else panic("a block is in use")
  }

  expect summary == Summary.all_free(100)
  expect summary.after_free(1) is none
}
