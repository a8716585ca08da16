// Decides when each log is flushed.
//
// The logs take turns, and a turn comes up whenever the shared log has grown by a fixed step. So
// flushes are spread evenly over the changes, each one moves a whole round's worth of them, and
// nothing in the shared log is needed for longer than one round.
//
// A large device may have millions of logs, so no commit can afford to go through them all.

import ../disk/layout { Layout }
import ./min_tree { MinTree }

pub type Schedule {
  step: Size,
  // How many turns have passed.
  turn: Size,
  // Where in the shared log each log was last flushed.
  since: MinTree,
}

// Picks up after a commit that ended at `end`, which left no turn due.
pub fn Schedule.new(layout: Layout, since: [Size], end: Size) -> Schedule {
  require since.size == layout.logs()

  step = layout.shared_log_bytes() / since.size
  Schedule { step, turn: end / step, since: MinTree.new(since) }
}

// Takes the next turn, if it's due now that the shared log ends at `end`, and returns its log.
pub fn Schedule.next_due(edit self, end: Size) -> Size? {
  due = end / @step
  if @turn >= due { return none }

  // However much was appended, one round moves all of it.
  logs = @since.items().size
  turn = max(@turn, due - logs)
  @turn = turn + 1
  turn % logs
}

pub fn Schedule.note_flush(edit self, log: Size, since: Size) { @since.set(log, since) }

// The first position of the shared log that some log still needs.
pub fn Schedule.oldest_needed(self) -> Size {
  claim @since.items().has(result) and every since in @since.items() { result <= since }

  @since.least()
}
