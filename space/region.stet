// One region of the device: its log, its summary and, while it's loaded, its free ranges.

import ../disk/extent { Extent }
import ../disk/layout { Layout }
import ../disk/log { Flush, Log, appends_or_shrinks }
import ../problem { Problem }
import ../shared/record { RegionTotals }
import ./bitmap { Bitmap }
import ./records { condensed, max_record_size, put_record, replay_records }
import ./free_ranges { FreeRanges }
import ./summary { Summary }

pub type Region {
  pub readonly log: Log,
  // The summary and the ranges leave out the held blocks.
  pub readonly summary: Summary,
  ranges: Box<FreeRanges>? = none,
  // What was freed since the last commit. After a power cut these blocks would be in use again, so
  // nothing may be written to them yet.
  held: List<Extent> = [],
  // How many bytes the log would have been condensed to, when that was last worked out.
  condensed_size: Size = 0,
}
  claim every pub method except [load, unload] { @is_loaded() == (old self).is_loaded() }

pub fn Region.new(summary: Summary, take log: Log) -> Region { Region { log, summary } }

pub fn Region.is_loaded(self) -> Bool { @ranges is not none }

pub fn Region.has_held_blocks(self) -> Bool { not @held.is_empty() }

// Reads the region's free ranges into memory, in order to allocate `request` blocks in a row.
pub fn Region.load(edit self, layout: Layout, request: Size) {
  proved require 1 <= request <= @summary.longest
  claim if succeeds { @is_loaded() and @summary.longest >= request }
  claim if fails { @is_loaded() == (old self).is_loaded() }

  ranges = FreeRanges.new(@without_held(@replay(layout)))
  @learn_longest(ranges.longest())
  @ranges = Box.of(ranges)
}

pub fn Region.unload(edit self) { @ranges = none }

// Returns the free blocks according to the log, which include the held ones.
pub fn Region.replay(self, layout: Layout) -> Bitmap {
  replay_records(@log.read(layout).bytes, @summary.blocks)
}

fn Region.without_held(self, take free: Bitmap) -> Bitmap {
  for extent in @held {
    if not free.mark(extent, :used) { fail Problem.damaged }
  }

  if free.count_free() != @summary.free { fail Problem.damaged }
  free
}

// Takes in the true length of the longest run, which can't be less than the summary promised.
fn Region.learn_longest(edit self, longest: Size) {
  if longest < @summary.longest { fail Problem.damaged }
  @summary = Summary.of(@summary.blocks, @summary.free, longest) else fail Problem.damaged
}

pub fn Region.allocate(edit self, length: Size) -> Extent {
  edit ranges = @ranges else panic("only a loaded region can be allocated from")
  extent = ranges.allocate(length)
  @summary = @summary.after_allocation(length, ranges.longest()) else panic("the blocks were free")
  put_record(edit @log.waiting, extent, :used)
  extent
}

// Frees an extent, and holds it until `release_held`. The region needn't be loaded.
pub fn Region.free(edit self, extent: Extent) {
  put_record(edit @log.waiting, extent, :free)
  @held.push(extent)
}

pub fn Region.release_held(edit self) {
  @summary = @summary_with_held()
  held = @held.take()
  edit ranges = @ranges else return
  for extent in held { ranges.release(extent) }
  @learn_longest(ranges.longest())
}

// The summary that the region will have once what's been done so far is committed.
fn Region.summary_with_held(self) -> Summary {
  var summary = @summary
  for extent in @held {
    summary = summary.after_free(extent.length) else fail Problem.damaged
  }

  summary
}

// The exact answer would take a replay. So this goes by whether the log has doubled since the last
// one, and by how few runs there can be in a region that's nearly empty or nearly full.
pub fn Region.is_wasteful(self, layout: Layout, spare_blocks: Size) -> Bool {
  most_runs = min(@summary.blocks - @summary.free, @summary.free + @held.size + 1)
  @log.is_wasteful(layout, min(@condensed_size, most_runs * max_record_size), spare_blocks)
}

// Plans to condense the log, if it's wasteful and that takes at most `spare_blocks`, and otherwise
// to append to it. Condensing replays the log into a bitmap that it throws away, and doesn't load
// the region.
pub fn Region.plan_flush(edit self, layout: Layout, spare_blocks: Size) -> Flush {
  claim never uses FreeRanges.new
  claim if succeeds {
    appends_or_shrinks(layout, old @log, result.kept.size + result.bytes.size)
  }

  if not @is_wasteful(layout, spare_blocks) { return @log.plan_append(layout) }

  chain = @log.read(layout)
  free = replay_records(chain.bytes, @summary.blocks)
  records = condensed(free)
  @condensed_size = records.size
  @learn_longest(@without_held(free).longest_run())

  if layout.log_blocks(records.size) > spare_blocks { return @log.plan_append(layout) }
  @log.plan_condense(layout, chain.links, records) else @log.plan_append(layout)
}

// Writes a flush to blocks that were allocated for it.
pub fn Region.flush(edit self, layout: Layout, plan: Flush, targets: [Size]) {
  _ = @log.flush(layout, plan, targets)
}

// What a checkpoint has to say for `restore`.
pub fn Region.totals(self) -> RegionTotals {
  summary = @summary_with_held()
  RegionTotals { free: summary.free, longest: summary.longest, condensed_size: @condensed_size }
}

pub fn Region.restore(blocks: Size, take log: Log, totals: RegionTotals) -> Region {
  summary = Summary.of(blocks, totals.free, totals.longest) else fail Problem.damaged
  Region { log, summary, condensed_size: totals.condensed_size }
}

// At startup, these repeat a change that's in the shared log but not yet in the region's own.
pub fn Region.redo_allocate(edit self, extent: Extent, longest_left: Size) {
  @summary = @summary.after_allocation(extent.length, longest_left) else fail Problem.damaged
  put_record(edit @log.waiting, extent, :used)
}

pub fn Region.redo_free(edit self, extent: Extent) {
  @summary = @summary.after_free(extent.length) else fail Problem.damaged
  put_record(edit @log.waiting, extent, :free)
}
