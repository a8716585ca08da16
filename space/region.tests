import random
import ../device { Device }
import ../disk/fixtures { flush_at, small, small_disk }

with Device = small_disk()

fn empty_region() -> Region { Region.new(Summary.all_free(256), Log.new()) }

type State = usable | held | taken

fn longest_usable(states: [State]) -> Int {
  states.split_where(state => state != :usable).map(run => run.size).max() else 0
}

test "a region agrees with a state for each block" (seed: u32) {
  var rng = random.new(seed), region = empty_region(), next: Size = 0
  var states = List.filled(256, State.usable), taken = List<Extent>()
  for _ in 0..100 {
    match rng.below(10) {
      0 => region.unload()
      1 => flush_at(edit region.log, region.log.plan_append(small), edit next)
      2 => {
        region.release_held()
        for edit state in states {
          if state == :held { state = :usable }
        }
      }
      3..=5 => if not taken.is_empty() {
        extent = taken.swap_remove(rng.below(taken.size))
        region.free(extent)
        states[extent.start..extent.end()].fill(:held)
      }
      else => {
        length = 1 + rng.below(20)
        if region.summary.rules_out(length) { continue }
        if not region.is_loaded() { region.load(small, length) }
        extent = region.allocate(length)
        expect states[extent.start..extent.end()].all(state => state == :usable)
        states[extent.start..extent.end()].fill(:taken)
        taken.push(extent)
      }
    }

    expect region.summary.free == states.count(state => state == :usable)
    expect region.summary.longest <= longest_usable(states)
    if region.is_loaded() { expect region.summary.longest == longest_usable(states) }

    var replayed = List.filled(256, false)
    for run in region.replay(small).runs(:free) { replayed[run.start..run.end()].fill(true) }
    expect replayed == states.map(state => state != :taken)
  }
}

test "a log that frees a free block, or that its summary contradicts, is damaged" {
  var region = empty_region()
  put_record(edit region.log.waiting, Extent { start: 5, length: 1 }, each(:free, :used))
  expect region.load(small, 1) fails :damaged
}
