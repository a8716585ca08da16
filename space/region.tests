import random
import ../device { Device }
import ../disk/fixtures { flush_at, small, small_disk }

with Device = small_disk()

fn empty_region() -> Region { Region.all_free(256) }

fn flush(edit region: Region, edit next: Size, spare_blocks: Size = 100) {
  before = region.log.blocks(small)
  plan = region.plan_flush(small, spare_blocks)
  flush_at(edit region.log, plan, edit next)
  if plan.is_condensing { expect region.log.blocks(small) < before }
}

type State = usable | held | taken

fn longest_usable(states: [State]) -> Int {
  states.split_where(state => state != :usable).map(run => run.size).max() else 0
}

test "a region agrees with a state for each block" (seed: u32) {
  var rng = random.new(seed), region = empty_region(), next: Size = 0
  var states = List.filled(256, State.usable), taken = List<Extent>()
  for _ in 0..100 {
    match rng.below(10) {
      0 => region.unload()
      1 => flush(edit region, edit next)
      2 => {
        region.release_held()
        for edit state in states {
          if state == :held { state = :usable }
        }
      }
      3..=5 => if not taken.is_empty() {
        extent = taken.swap_remove(rng.below(taken.size))
        region.free(extent)
        states[extent.start..extent.end()].fill(:held)
      }
      else => {
        length = 1 + rng.below(20)
        if region.summary.rules_out(length) { continue }
        if not region.is_loaded() { region.load(small, length) }
        extent = region.allocate(length)
        expect states[extent.start..extent.end()].all(state => state == :usable)
        states[extent.start..extent.end()].fill(:taken)
        taken.push(extent)
      }
    }

    expect region.summary.free == states.count(state => state == :usable)
    expect region.summary.longest <= longest_usable(states)
    if region.is_loaded() { expect region.summary.longest == longest_usable(states) }

    var replayed = List.filled(256, false)
    for run in region.replay(small).runs(:free) { replayed[run.start..run.end()].fill(true) }
    expect replayed == states.map(state => state != :taken)
  }
}

// Returns an unloaded region whose log has a record for each of its blocks, which are all in use.
fn full_region(edit next: Size) -> Region {
  var region = empty_region()
  region.load(small, 1)
  for _ in 0..256 { _ = region.allocate(1) }
  region.unload()
  flush(edit region, edit next)
  expect region.log.blocks(small) == 4
  region
}

test "a wasteful log is condensed if there's room, without loading its region" {
  var next: Size = 0, region = full_region(edit next)
  for start in 100..120 { region.free(Extent { start, length: 1 }) }
  region.release_held()
  expect region.summary.longest == 1
  flush(edit region, edit next, spare_blocks: 0)
  expect region.log.blocks(small) == 4

  flush(edit region, edit next)
  expect region.log.blocks(small) == 1 and not region.is_loaded()
  expect region.replay(small).runs(:free) == [Extent { start: 100, length: 20 }]
  expect region.summary.longest == 20
}

test "a log isn't condensed to fewer bytes in as many blocks, but an empty region's goes" {
  var next: Size = 0, region = empty_region()
  region.load(small, 1)
  for _ in 0..10 { _ = region.allocate(1) }
  for _ in 0..2 { flush(edit region, edit next) }
  expect region.log.stored.size == 20 and next == 1

  region.free(Extent { start: 0, length: 10 })
  region.release_held()
  flush(edit region, edit next)
  expect region.log.size() == 0 and next == 1
}

test "a log that frees a free block, or that its summary contradicts, is damaged" {
  var region = empty_region()
  put_record(edit region.log.waiting, Extent { start: 5, length: 1 }, each(:free, :used))
  expect region.load(small, 1) fails :damaged
}
