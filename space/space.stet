// The allocator. It decides which regions are loaded, and records each change in the shared log.

import ../disk/blocks { Link, Place }
import ../disk/extent { Extent }
import ../disk/layout { Layout, blocks_near_a_copy, least_copy_distance }
import ../disk/log { Log, appends_or_shrinks }
import ../problem { Problem }
import ../shared/record { Checkpoint }
import ../shared/shared_log { SharedLog }
import ./region { Region }
import ./summary { Summary }

pub type MaxLoaded = Int where it >= 1

pub type Space {
  layout: Layout,
  max_loaded: MaxLoaded,
  pub readonly regions: List<Region>,
  // The blocks that can be allocated now, which leaves out the held ones.
  pub readonly free_blocks: Size,
  // The loaded regions, oldest first, so that each is used up before the next is started.
  pub readonly loaded: List<Size> = [],
  pub readonly loads: Size = 0,
  pub readonly logs_condensed: Size = 0,
  // The most that any unloaded region's summary promises.
  longest_unloaded: Size = 0,
  // The regions that have held blocks.
  holding: List<Size> = [],
}
  // No more regions than the cap have their free ranges in memory.
  claim @regions.count(region => region.is_loaded()) == @loaded.size <= @max_loaded
  claim every at, index in @loaded {
    index < @regions.size and @regions[index].is_loaded() and not @loaded[..at].has(index)
  }
  claim every pub method {
    if succeeds and (old self).knows_summaries() { @knows_summaries() }
  }

// Whether `longest_unloaded` takes in every unloaded region's summary.
spec fn Space.knows_summaries(self) -> Bool {
  every region in @regions {
    region.is_loaded() or region.summary.longest <= @longest_unloaded
  }
}

pub fn Space.all_free(layout: Layout, max_loaded: MaxLoaded) -> Space {
  claim result.knows_summaries()

  regions =
    List.filled_by(layout.regions(), index => Region.all_free(layout.blocks_in_region(index)))

  Space.new(layout, max_loaded, regions)
}

// None of the regions may have held blocks.
pub fn Space.new(layout: Layout, max_loaded: MaxLoaded, take regions: List<Region>) -> Space {
  require regions.all(region => not region.is_loaded())
  claim result.max_loaded == max_loaded and result.loaded.is_empty()
  claim result.knows_summaries()

  free_blocks = regions.sum(region => Int(region.summary.free))
  var space = Space { layout, max_loaded, regions, free_blocks }
  space.find_longest_unloaded()
  space
}

// Allocates `count` blocks, in one extent if a summary promises that many, and otherwise in pieces.
pub fn Space.allocate(edit self, edit shared: SharedLog, count: Size) -> List<Extent> {
  claim before Region.load(region, _, request) {
    request <= count and request <= region.summary.longest
  }

  // While an unloaded region promises the whole allocation, none is loaded for a part of it.
  spec is_promised = (old self).knows_summaries()
    and any region in old @regions { not region.is_loaded() and region.summary.longest >= count }
  claim before Region.load(region, _, _) { not is_promised or region.summary.longest >= count }

  claim if succeeds { result.sum(extent => Int(extent.length)) == count }
  claim if succeeds { @free_blocks == old @free_blocks - count }
  claim if count > old @free_blocks { fails Problem.full }

  // A file is refused long before this, so only a commit that outgrew the reserve can get here.
  if count > @free_blocks { fail Problem.full }

  if count > 0 and @first_loaded_with(count) is some(index) {
    return [@allocate_from(edit shared, index, count)]
  }

  spec free_before = @free_blocks
  spec knew = @knows_summaries()
  var extents = List<Extent>(), wanted = count
  while wanted > 0 {
    invariant extents.sum(extent => Int(extent.length)) == count - wanted
    invariant @free_blocks == free_before - count + wanted
    invariant if knew { @knows_summaries() }
    invariant if is_promised {
      wanted == 0 or (wanted == count and @longest_unloaded >= count)
    }

    // A piece that's only a little longer isn't worth a load.
    at_hand = @longest_loaded()
    if at_hand < wanted and (@longest_unloaded >= wanted or @longest_unloaded > 2 * at_hand) {
      @load_for(min(wanted, @longest_unloaded))
    }

    length = min(wanted, @longest_loaded())
    index = @first_loaded_with(length) else panic("a loaded region has room")
    extent = @allocate_from(edit shared, index, length)
    extents.push(extent)
    wanted -= extent.length
  }

  extents
}

// Allocates blocks for a log. They needn't be next to each other, so they fill small holes.
pub fn Space.allocate_for_log(edit self, edit shared: SharedLog, count: Size) -> List<Place> {
  // Each has as many copies as the layout says, and no run of 16 blocks covers two of them.
  claim if succeeds {
    result.size == count and every place in result {
      if place.second is some(second) {
        @layout.log_copies == 2 and (second - place.first).abs() >= 16
      } else {
        @layout.log_copies == 1
      }
    }
  }

  claim if succeeds {
    @free_blocks == old @free_blocks - count * @layout.log_copies
  }

  spec knew = @knows_summaries()
  var places = List<Place>()
  for _ in 0..count {
    invariant if knew { @knows_summaries() }

    first = @allocate(edit shared, 1)[0].start
    second: Size? = if @layout.log_copies == 2 {
      @allocate_far_from(edit shared, first)
    } else {
      none
    }

    places.push(Place { first, second })
  }

  places
}

// Allocates the block for a second copy.
fn Space.allocate_far_from(edit self, edit shared: SharedLog, first: Size) -> Size {
  claim if succeeds {
    (result - first).abs() >= 16 and @free_blocks == old @free_blocks - 1
  }

  claim if succeeds and (old self).knows_summaries() { @knows_summaries() }

  if @allocate_loaded_far_from(edit shared, first) is some(block) { return block }

  // With more than this many, some region has more free blocks than can be near the first copy. The
  // reserve sees to that.
  if @free_blocks <= blocks_near_a_copy { fail Problem.full }
  @load_for(1, far_from: first)
  @allocate_loaded_far_from(edit shared, first) else panic("a summary promised such a block")
}

fn Space.allocate_loaded_far_from(edit self, edit shared: SharedLog, first: Size) -> Size? {
  claim if succeeds and result is some(block) { (block - first).abs() >= 16 }
  claim if succeeds { @free_blocks == old @free_blocks - Int(result is not none) }
  claim if succeeds and (old self).knows_summaries() { @knows_summaries() }

  for at in 0..@loaded.size {
    index = @loaded[at]
    (from, to) = blocks_near(@layout, index, first)
    if @regions[index].allocate_outside(from, to) is some(extent) {
      return @record_allocation(edit shared, index, extent).start
    }
  }

  none
}

// Returns the range that's too near a block for its other copy, counted from a region's start.
fn blocks_near(layout: Layout, index: Size, block: Size) -> (Int, Int) {
  from = block - index * layout.region_blocks - (least_copy_distance - 1)
  (from, from + blocks_near_a_copy)
}

// Whether a region's summary shows that its free blocks can't all be near this one.
fn promises_block_far_from(layout: Layout, index: Size, summary: Summary, block: Size) -> Bool {
  (from, to) = blocks_near(layout, index, block)
  summary.free > max(0, min(to, summary.blocks) - max(from, 0))
}

fn Space.longest_loaded(self) -> Size {
  claim every index in @loaded { @regions[index].summary.longest <= result }

  var longest: Size = 0
  for index in @loaded { longest = max(longest, @regions[index].summary.longest) }
  longest
}

fn Space.first_loaded_with(self, length: Size) -> Size? {
  @loaded.first_where(index => not @regions[index].summary.rules_out(length))
}

fn Space.allocate_from(edit self, edit shared: SharedLog, index: Size, length: Size) -> Extent {
  claim result.length == length
  claim if (old self).knows_summaries() { @knows_summaries() }

  extent = @regions[index].allocate(length)
  @record_allocation(edit shared, index, extent)
}

// Takes note of an extent that a region gave out, and returns where it is on the device.
inline fn Space.record_allocation(
  edit self,
  edit shared: SharedLog,
  index: Size,
  extent: Extent,
) -> Extent {
  shared.append(index, :allocated(extent, @regions[index].summary.longest))
  @free_blocks -= extent.length
  Extent { start: index * @layout.region_blocks + extent.start, length: extent.length }
}

// Loads a region that has `request` free blocks in a row, and one for a second copy of any block
// `far_from`. This is the only place that loads one.
fn Space.load_for(edit self, request: Size, far_from: Size? = none) {
  require request >= 1
  claim if succeeds { @loads == old @loads + 1 and @knows_summaries() }
  claim if succeeds {
    any index in @loaded { @regions[index].summary.longest >= request }
  }

  if @loaded.size >= @max_loaded { @unload_least_useful() }
  index = most_promising(@layout, @regions, request, far_from)
    else panic("a summary promised this many blocks")
  @regions[index].load(@layout, request)
  @loaded.push(index)
  @loads += 1
  @find_longest_unloaded()
}

// Of the unloaded regions that can meet a request, returns the emptiest, which will last longest.
fn most_promising(layout: Layout, regions: [Region], request: Size, far_from: Size?) -> Size? {
  claim if result is some(index) {
    index < regions.size
      and regions[index].summary.longest >= request
      and not regions[index].is_loaded()
  }

  var best: Size? = none, most_free = -1
  for index, region in regions {
    if region.is_loaded() or region.summary.rules_out(request) { continue }
    if region.summary.free <= most_free { continue }
    if far_from is some(block)
        and not promises_block_far_from(layout, index, region.summary, block) {
      continue
    }

    best = index
    most_free = region.summary.free
  }

  best
}

fn Space.unload_least_useful(edit self) {
  claim @loaded.size == old @loaded.size - 1

  at = @loaded.find_min_by(index => @regions[index].summary.longest) else panic("one is loaded")
  @regions[@loaded.remove(at)].unload()
}

fn Space.find_longest_unloaded(edit self) {
  claim @knows_summaries()

  @longest_unloaded = 0
  for index in 0..@regions.size { @note_summary(index) }
}

// This has to follow anything that may have improved a region's summary.
fn Space.note_summary(edit self, index: Size) {
  claim @longest_unloaded >= old @longest_unloaded
  claim @regions[index].is_loaded() or @regions[index].summary.longest <= @longest_unloaded

  region = @regions[index]
  if not region.is_loaded() {
    @longest_unloaded = max(@longest_unloaded, region.summary.longest)
  }
}

// Frees an extent that `allocate` returned. This neither reads nor writes the device.
pub fn Space.free(edit self, edit shared: SharedLog, extent: Extent) uses nothing {
  index = extent.start / @layout.region_blocks
  within = Extent { start: extent.start % @layout.region_blocks, length: extent.length }
  edit region = @regions.get(index) else fail Problem.damaged
  if within.length == 0 or within.end() > region.summary.blocks { fail Problem.damaged }

  if not region.has_held_blocks() { @holding.push(index) }
  region.free(within)
  shared.append(index, :freed(within))
}

// Lets the freed blocks be allocated again, now that their freeing has been committed.
pub fn Space.release_held(edit self) {
  for index in @holding.take() {
    free_before = @regions[index].summary.free
    @regions[index].release_held()
    @free_blocks += @regions[index].summary.free - free_before
    @note_summary(index)
  }
}

// Frees the blocks that a flush took out of a log.
pub fn Space.free_from_log(edit self, edit shared: SharedLog, dropped: [Link]) {
  for link in dropped { @free_copies(edit shared, link.place) }
}

pub fn Space.free_copies(edit self, edit shared: SharedLog, place: Place) {
  for block in place.blocks() { @free(edit shared, Extent { start: block, length: 1 }) }
}

// Moves a region's waiting changes to its own log, which doesn't load it. Returns its new blocks.
pub fn Space.flush_region(
  edit self,
  edit shared: SharedLog,
  index: Size,
  spare_blocks: Size,
) -> List<Link> {
  require index < @regions.size
  claim if succeeds {
    appends_or_shrinks(old @layout, old @regions[index].log, @regions[index].log.stored.size)
  }

  // The flush's own blocks may be in this region, so the checkpoint is as of now, before those.
  since = shared.end()
  plan = @regions[index].plan_flush(@layout, spare_blocks)
  @note_summary(index)
  @logs_condensed += Int(plan.is_condensing)
  totals = @regions[index].totals()

  targets = @allocate_for_log(edit shared, plan.blocks_needed(@layout))
  written = @regions[index].flush(@layout, plan, targets)
  @free_from_log(edit shared, plan.dropped)
  checkpoint = Checkpoint { stored: @regions[index].log.stored, since }
  shared.append(index, :region_flushed(checkpoint, totals))
  written
}
