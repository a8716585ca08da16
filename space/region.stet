// One region of the device: its log, its summary and, while it's loaded, its free ranges.

part proofs/region

import ../disk/blocks { Link, Place }
import ../disk/extent { Extent }
import ../disk/layout { Layout }
import ../disk/log { Flush, Log, appends_or_shrinks }
import ../problem { Problem }
import ../shared/record { RegionTotals }
import ./bitmap { Bitmap }
import ./free_ranges { FreeRanges }
import ./model { Use, can_mark, count_free, has_run, marked }
import ./records {
  can_record, condensed, max_record_size, meaning, put_record, record_of, replay_records,
}
import ./summary { Summary }

pub type Region {
  pub readonly log: Log,
  // The summary and the ranges leave out the held blocks.
  pub readonly summary: Summary,
  ranges: Box<FreeRanges>? = none,
  // What was freed since the last commit. After a power cut these blocks would be in use again, so
  // nothing may be written to them yet.
  held: List<Extent> = [],
  // How many bytes the log would have been condensed to, when that was last worked out.
  condensed_size: Size = 0,
}
  claim every extent in @held { extent.length >= 1 }
  claim every pub method except [load, unload] { @is_loaded() == (old self).is_loaded() }
  // A method that has no claim of its own about these leaves the log alone and stays true to it.
  claim every pub method except [
    allocate,
    allocate_outside,
    free,
    redo_allocate,
    redo_free,
    flush,
  ] { @log == old @log }
  claim every pub method except [
    allocate,
    allocate_outside,
    free,
    redo_allocate,
    redo_free,
    load,
    plan_flush,
  ] {
    every log: List<u8> {
      if (old self).is_true_to(log) { @is_true_to(log) }
    }
  }

// Whether all that's in memory is true to a log: the log replays, the held blocks are free in it,
// and the summary and any ranges are right about its other free blocks. The claims below are about
// any such log, and so about the one on the device with the waiting records after it.
pub spec fn Region.is_true_to(self, log: [u8]) -> Bool {
  opaque

  meaning(@summary.blocks, log) is some(free) and @agrees_with(free)
}

spec fn Region.agrees_with(self, free: [Bool]) -> Bool {
  @summary.blocks <= 1 << 30
    and can_hold(free, @held, @held.size)
    and @summary.describes(without(free, @held, 0, @held.size))
    and if @ranges is some(ranges) { ranges.blocks() == without(free, @held, 0, @held.size) }
}

pub fn Region.all_free(blocks: Size) -> Region {
  require blocks <= 1 << 30
  claim result.log.size() == 0 and result.is_true_to([])

  Region { log: Log.new(), summary: Summary.all_free(blocks) }
}

pub fn Region.is_loaded(self) -> Bool { @ranges is not none }

pub fn Region.has_held_blocks(self) -> Bool { not @held.is_empty() }

// Reads the region's free ranges into memory, in order to allocate `request` blocks in a row.
pub fn Region.load(edit self, layout: Layout, request: Size) {
  proved require 1 <= request <= @summary.longest
  claim if succeeds { @is_loaded() and @summary.longest >= request }
  claim if succeeds { last Log.read returned chain and @is_true_to(chain.bytes) }
  claim if fails { @is_loaded() == (old self).is_loaded() }

  ranges = FreeRanges.new(@without_held(@replay(layout)))
  proof summary.of_is_true(ranges.blocks(), ranges.longest())
  @learn_longest(ranges.longest())
  @ranges = Box.of(ranges)
}

pub fn Region.unload(edit self) {
  claim not @is_loaded()

  @ranges = none
}

// Returns the free blocks according to the log, which include the held ones.
pub fn Region.replay(self, layout: Layout) -> Bitmap {
  claim if succeeds {
    last Log.read returned chain and meaning(@summary.blocks, chain.bytes) == result.blocks()
  }

  replay_records(@log.read(layout).bytes, @summary.blocks)
}

fn Region.without_held(self, take free: Bitmap) -> Bitmap {
  spec logged = (old free).blocks()
  claim succeeds
    == (can_hold(logged, @held, @held.size)
      and count_free(without(logged, @held, 0, @held.size)) == @summary.free)
  claim if succeeds { result.blocks() == without(logged, @held, 0, @held.size) }

  for index, extent in @held {
    invariant can_hold(logged, @held, index) and free.blocks() == without(logged, @held, 0, index)

    proof holds_next(logged, @held, index)
    if not free.mark(extent, :used) { fail Problem.damaged }
  }

  if free.count_free() != @summary.free { fail Problem.damaged }
  free
}

// Takes in the true length of the longest run, which can't be less than the summary promised.
fn Region.learn_longest(edit self, longest: Size) {
  claim succeeds == (old @summary.longest <= longest <= old @summary.free)
  claim if succeeds {
    Summary.of(old @summary.blocks, old @summary.free, longest) == @summary
  }

  claim identical(self, Region { ..old self, summary: @summary })

  if longest < @summary.longest { fail Problem.damaged }
  @summary = Summary.of(@summary.blocks, @summary.free, longest) else fail Problem.damaged
}

pub fn Region.allocate(edit self, length: Size) -> Extent {
  claim result.length == length and @log.waiting == old @log.waiting + record_of(result, :used)
  claim @log.stored == old @log.stored and @summary.free == old @summary.free - length

  // So the blocks were free in the log, and weren't held.
  claim every log: List<u8> {
    if (old self).is_true_to(log) { @is_true_to(log + record_of(result, :used)) }
  }

  spec before = self
  edit ranges = @ranges else panic("only a loaded region can be allocated from")
  extent = ranges.allocate(length)
  longest_left = ranges.longest()
  @record_allocation(extent, longest_left)
  prove every log: List<u8> {
    if before.is_true_to(log) { @is_true_to(log + record_of(extent, :used)) }
  } by {
    allocating_stays_true(before, self, log, extent, longest_left)
  }

  extent
}

// Allocates one block that isn't from `from` to `to`. Returns none if there's no such block.
pub fn Region.allocate_outside(edit self, from: Int, to: Int) -> Extent? {
  claim @log.stored == old @log.stored
  claim succeeds and match result {
    some(extent) => extent.length == 1
      and not (from <= extent.start < to)
      and @log.waiting == old @log.waiting + record_of(extent, :used)
      and @summary.free == old @summary.free - 1
    none => @log == old @log and @summary == old @summary
  }

  claim every log: List<u8> {
    if (old self).is_true_to(log) {
      succeeds
        and @is_true_to(if result is some(extent) { log + record_of(extent, :used) } else { log })
    }
  }

  spec before = self
  edit ranges = @ranges else panic("only a loaded region can be allocated from")
  extent = try ranges.allocate_outside(from, to)
  longest_left = ranges.longest()
  @record_allocation(extent, longest_left)
  prove every log: List<u8> {
    if before.is_true_to(log) { @is_true_to(log + record_of(extent, :used)) }
  } by {
    allocating_stays_true(before, self, log, extent, longest_left)
  }

  extent
}

fn Region.record_allocation(edit self, extent: Extent, longest_left: Size) {
  @summary =
    @summary.after_allocation(extent.length, longest_left) else panic("the blocks were free")
  put_record(edit @log.waiting, extent, :used)
}

// Frees an extent, and holds it until `release_held`. The region needn't be loaded.
pub fn Region.free(edit self, extent: Extent) {
  require extent.length >= 1
  claim @log.waiting == old @log.waiting + record_of(extent, :free) and @summary == old @summary
  claim every log: List<u8> {
    if (old self).is_true_to(log) and can_record(@summary.blocks, log, extent, :free) {
      @is_true_to(log + record_of(extent, :free))
    }
  }

  spec before = self
  put_record(edit @log.waiting, extent, :free)
  @held.push(extent)
  prove every log: List<u8> {
    if before.is_true_to(log) and can_record(@summary.blocks, log, extent, :free) {
      @is_true_to(log + record_of(extent, :free))
    }
  } by {
    holding_stays_true(before, self, log, extent)
  }
}

pub fn Region.release_held(edit self) {
  claim if succeeds { not @has_held_blocks() }
  claim every log: List<u8> {
    if (old self).is_true_to(log) { succeeds }
  }

  spec before = self
  @summary = @summary_with_held()
  held = @held.take()
  prove every free: List<Bool> { without(free, [], 0, 0) == free }
  edit ranges = @ranges else return
  for index, extent in held {
    invariant every free: List<Bool> {
      if before.agrees_with(free) { ranges.blocks() == without(free, held, index, held.size) }
    }

    prove every free: List<Bool> {
      if before.agrees_with(free) { releases(free, held, index) }
    }

    ranges.release(extent)
  }

  longest = ranges.longest()
  prove every free: List<Bool> {
    if before.agrees_with(free) { can_learn(@summary, free, longest) }
  } by {
    learning_stays_true(@summary, free, longest)
  }

  @learn_longest(longest)
}

// The summary that the region will have once what's been done so far is committed.
fn Region.summary_with_held(self) -> Summary {
  claim every free: List<Bool> {
    if @agrees_with(free) { succeeds and result.describes(free) }
  }

  var released = @summary
  for index, extent in @held {
    invariant every free: List<Bool> {
      if @agrees_with(free) { released.describes(without(free, @held, index, @held.size)) }
    }

    prove every free: List<Bool> {
      if @agrees_with(free) {
        released.after_free(extent.length) is some(next)
          and next.describes(without(free, @held, index + 1, @held.size))
      }
    } by {
      releases_next(free, @held, index)
      summary.freeing_keeps_it_true(
        released,
        without(free, @held, index, @held.size),
        extent.start,
        extent.length,
      )
    }

    released = released.after_free(extent.length) else fail Problem.damaged
  }

  prove every free: List<Bool> { without(free, @held, @held.size, @held.size) == free }

  released
}

// The exact answer would take a replay. So this goes by whether the log has doubled since the last
// one, and by how few runs there can be in a region that's nearly empty or nearly full.
pub fn Region.is_wasteful(self, layout: Layout, spare_blocks: Size) -> Bool {
  most_runs = min(@summary.blocks - @summary.free, @summary.free + @held.size + 1)
  @log.is_wasteful(layout, min(@condensed_size, most_runs * max_record_size), spare_blocks)
}

// Plans to condense the log, if it's wasteful and that takes at most `spare_blocks`, and otherwise
// to append to it. Condensing replays the log into a bitmap that it throws away, and doesn't load
// the region.
pub fn Region.plan_flush(edit self, layout: Layout, spare_blocks: Size) -> Flush {
  claim never uses FreeRanges.new
  claim if succeeds {
    appends_or_shrinks(layout, old @log, result.kept.size + result.bytes.size)
  }

  // A condensed log means the same as the one that was read, and fits in the blocks to spare.
  claim if succeeds and result.is_condensing {
    last Log.read returned chain
      and meaning(@summary.blocks, result.bytes) == meaning(@summary.blocks, chain.bytes)
      and result.replaces(@log)
      and result.blocks_needed(layout) <= spare_blocks
  }

  claim every log: List<u8> {
    if (old self).is_true_to(log) and (every Log.read(_, _) returned chain { chain.bytes == log }) {
      @is_true_to(log)
    }
  }

  if not @is_wasteful(layout, spare_blocks) { return @log.plan_append(layout) }

  chain = @log.read(layout)
  records = @condense(chain.bytes)
  if layout.log_blocks(records.size) > spare_blocks { return @log.plan_append(layout) }
  @log.plan_condense(layout, chain.links, records) else @log.plan_append(layout)
}

// Returns what the region's log would be condensed to, and learns what it can along the way.
fn Region.condense(edit self, log: [u8]) -> List<u8> {
  claim if succeeds {
    meaning(@summary.blocks, result) == meaning(@summary.blocks, log)
  }

  claim if (old self).is_true_to(log) { succeeds and @is_true_to(log) and @is_true_to(result) }
  claim @log == old @log and @is_loaded() == (old self).is_loaded()
  claim @summary.blocks == old @summary.blocks and @summary.free == old @summary.free

  free = replay_records(log, @summary.blocks)
  records = condensed(free)
  @condensed_size = records.size
  usable = @without_held(free)
  longest = usable.longest_run()
  proof if @summary.describes(usable.blocks()) {
    learning_stays_true(@summary, usable.blocks(), longest)
  }

  @learn_longest(longest)
  records
}

// Writes a flush to blocks that were allocated for it, and returns the links to them.
pub fn Region.flush(edit self, layout: Layout, plan: Flush, targets: [Place]) -> List<Link> {
  @log.flush(layout, plan, targets)
}

pub spec fn are_true_of(totals: RegionTotals, blocks: Size, log: [u8]) -> Bool {
  blocks <= 1 << 30
    and meaning(blocks, log) is some(free)
    and totals.free == count_free(free)
    and has_run(free, totals.longest)
}

// What a checkpoint has to say for `restore`.
pub fn Region.totals(self) -> RegionTotals {
  claim every log: List<u8> {
    if @is_true_to(log) { succeeds and are_true_of(result, @summary.blocks, log) }
  }

  released = @summary_with_held()
  RegionTotals { free: released.free, longest: released.longest, condensed_size: @condensed_size }
}

pub fn Region.restore(blocks: Size, take log: Log, totals: RegionTotals) -> Region {
  claim if succeeds { result.is_at_rest() }
  claim every bytes: List<u8> {
    if are_true_of(totals, blocks, bytes) { succeeds and result.is_true_to(bytes) }
  }

  prove every bytes: List<u8> {
    if are_true_of(totals, blocks, bytes) {
      meaning(blocks, bytes) is some(free)
        and without(free, [], 0, 0) == free
        and Summary.of(blocks, totals.free, totals.longest) is some(found)
        and found.describes(free)
    }
  } by {
    if meaning(blocks, bytes) is some(free) { summary.of_is_true(free, totals.longest) }
  }

  saved = Summary.of(blocks, totals.free, totals.longest) else fail Problem.damaged
  Region { log, summary: saved, condensed_size: totals.condensed_size }
}

pub spec fn Region.is_at_rest(self) -> Bool { not @is_loaded() and not @has_held_blocks() }

// Whether a change can follow a log that the region is true to, and leaves a run of `run_left`.
pub spec fn Region.can_redo(self, log: [u8], extent: Extent, use: Use, run_left: Size) -> Bool {
  @is_at_rest()
    and @is_true_to(log)
    and can_record(@summary.blocks, log, extent, use)
    and meaning(@summary.blocks, log + record_of(extent, use)) is some(after)
    and has_run(after, run_left)
}

// At startup, these repeat a change that's in the shared log but not yet in the region's own.
pub fn Region.redo_allocate(edit self, extent: Extent, longest_left: Size) {
  claim if succeeds { @log.waiting == old @log.waiting + record_of(extent, :used) }
  claim every log: List<u8> {
    if (old self).can_redo(log, extent, :used, longest_left) {
      succeeds and @is_true_to(log + record_of(extent, :used))
    }
  }

  prove every log: List<u8> {
    if @can_redo(log, extent, :used, longest_left) {
      @summary.after_allocation(extent.length, longest_left) is some(next)
        and is_true_alone(next, log + record_of(extent, :used))
    }
  } by {
    redoing_stays_true(self, log, extent, :used, longest_left)
  }

  if extent.end() > @summary.blocks { fail Problem.damaged }
  @summary = @summary.after_allocation(extent.length, longest_left) else fail Problem.damaged
  put_record(edit @log.waiting, extent, :used)
}

pub fn Region.redo_free(edit self, extent: Extent) {
  claim if succeeds { @log.waiting == old @log.waiting + record_of(extent, :free) }
  claim every log: List<u8> {
    if (old self).can_redo(log, extent, :free, 0) {
      succeeds and @is_true_to(log + record_of(extent, :free))
    }
  }

  prove every log: List<u8> {
    if @can_redo(log, extent, :free, 0) {
      @summary.after_free(extent.length) is some(next)
        and is_true_alone(next, log + record_of(extent, :free))
    }
  } by {
    redoing_stays_true(self, log, extent, :free, 0)
  }

  if extent.end() > @summary.blocks { fail Problem.damaged }
  @summary = @summary.after_free(extent.length) else fail Problem.damaged
  put_record(edit @log.waiting, extent, :free)
}
