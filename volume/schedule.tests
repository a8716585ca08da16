import ../disk/fixtures { small }

test "after any commits, the oldest position that's needed is within the limit" (sizes: List<u16>) {
  var schedule = Schedule.new(small, List.filled(8, Size(0)), 0), end: Size = 0
  for size in sizes {
    end += size
    var flushes = 0
    while schedule.next_due(end) is some(log) {
      schedule.note_flush(log, end)
      end += 50
      flushes += 1
    }

    expect end - schedule.oldest_needed() < 16 * 192
    expect flushes <= min(size / 300 + 2, 10)
    expect Schedule.new(small, schedule.since.items(), end) == schedule
  }
}
