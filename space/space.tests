import random
import ../device { Device }
import ../disk/fixtures { small, small_disk }

with Device = small_disk()

// Returns a space whose four regions are full, and in which only the last is loaded.
fn full_space(edit shared: SharedLog) -> Space {
  var space = Space.all_free(small, 1)
  expect space.allocate(edit shared, 1000).map(extent => extent.length) == [256, 256, 256, 232]
  space
}

test "freeing loads nothing, and a request loads only a region that can meet it" {
  var shared = SharedLog.new(small), space = full_space(edit shared)
  for start in 0..200 by 2 { space.free(edit shared, Extent { start, length: 1 }) }
  space.free(edit shared, Extent { start: 300, length: 8 })
  expect space.free_blocks == 0
  space.release_held()
  expect space.free_blocks == 108 and space.loaded == [3] and space.loads == 4

  // The first region has far more room, but all of it is in single blocks.
  expect space.allocate(edit shared, 8) == [Extent { start: 300, length: 8 }]
  expect space.loaded == [1] and space.loads == 5
}

test "a load finds that freed neighbors have joined" {
  var shared = SharedLog.new(small), space = full_space(edit shared)
  for start in 10..30 by 4 { space.free(edit shared, Extent { start, length: 4 }) }
  space.release_held()
  expect space.regions[0].summary.longest == 4
  expect space.allocate(edit shared, 20) == [Extent { start: 10, length: 20 }]
}

test "so does condensing, and the next request loads the region that it found" {
  var shared = SharedLog.new(small), space = full_space(edit shared)
  space.free(edit shared, Extent { start: 990, length: 10 })
  for start in 10..210 { space.free(edit shared, Extent { start, length: 1 }) }
  space.release_held()
  for _ in 0..2 { _ = space.flush_region(edit shared, 0, 100) }
  expect space.logs_condensed == 1 and space.loaded == [3]

  expect space.allocate(edit shared, 200) == [Extent { start: 10, length: 200 }]
}

test "no block is given out twice, every free one can be had, and no load is wasted" (seed: u32) {
  var rng = random.new(seed), shared = SharedLog.new(small)
  max_loaded = 1 + rng.below(3)
  var space = Space.all_free(small, max_loaded), is_free = List.filled(1000, true)
  var taken = List<Extent>(), held = List<Extent>()
  for _ in 0..150 {
    if rng.chance(0.2) {
      space.release_held()
      for extent in held.take() { is_free[extent.start..extent.end()].fill(true) }
    } else if rng.chance(0.4) and not taken.is_empty() {
      extent = taken.swap_remove(rng.below(taken.size))
      space.free(edit shared, extent)
      held.push(extent)
    } else {
      count = min(1 + rng.below(1 << rng.below(9)), space.free_blocks)
      summaries = space.regions.map(region => region.summary)
      (loaded_before, loads_before) = (space.loaded, space.loads)
      extents = space.allocate(edit shared, count)
      expect extents.sum(extent => Int(extent.length)) == count
      expect space.loads - loads_before <= extents.size
      if count > 0 and summaries.any(summary => summary.longest >= count) {
        expect extents.size == 1
        expect space.loaded.all(i => loaded_before.has(i) or summaries[i].longest >= count)
      }

      for extent in extents {
        expect is_free[extent.start..extent.end()].all(free => free)
        is_free[extent.start..extent.end()].fill(false)
        taken.push(extent)
      }
    }

    expect space.free_blocks == is_free.count(free => free)
    expect space.regions.count(region => region.is_loaded()) == space.loaded.size <= max_loaded
  }
}

const two_copies = Layout { ..small, region_blocks: 64, log_copies: 2 }

// Returns a space in which just these blocks are free, and only the last region is loaded.
fn space_with(edit shared: SharedLog, free: [Int], max_loaded: MaxLoaded = 1) -> Space {
  var space = Space.all_free(two_copies, max_loaded)
  _ = space.allocate(edit shared, 1000)
  for start in free { space.free(edit shared, Extent { start, length: 1 }) }
  space.release_held()
  space
}

test "a second copy takes the first block that's far enough, and leaves those that it passed" {
  var shared = SharedLog.new(two_copies), space = Space.all_free(two_copies, 1)
  places = space.allocate_for_log(edit shared, 17)
  expect places[..16] == List.filled_by(16, at => Place { first: at, second: at + 16 })
  expect places[16] == Place { first: 32, second: 48 }
  expect space.allocate(edit shared, 15) == [Extent { start: 33, length: 15 }] and space.loads == 1
}

test "a second copy passes over the emptiest regions, if their free blocks are all too near" {
  // The run of 16 spans two regions, and each of the others has just one free block.
  free = List.filled_by(16, at => 56 + at) + List.filled_by(17, at => 130 + 50 * at)
  var shared = SharedLog.new(two_copies)
  var space = space_with(edit shared, free.filter(at => at < 960))
  loads = space.loads
  expect space.allocate_for_log(edit shared, 1) == [Place { first: 56, second: 130 }]
  expect space.loads == loads + 2
}

test "two copies are 16 apart, wherever the last free blocks are" (seed: u32) {
  var rng = random.new(seed), shared = SharedLog.new(two_copies), free = Set<Int>()
  while free.size < 40 {
    start = rng.below(1000)
    for block in start..min(1000, start + (1 << rng.below(6))) { free.add(block) }
  }

  max_loaded = 1 + rng.below(3)
  var space = space_with(edit shared, free.keys(), max_loaded)
  while free.size > 32 {
    loads = space.loads
    [place] = space.allocate_for_log(edit shared, 1) else panic("one was asked for")
    [first, second] = place.blocks() else panic("there are two copies")
    expect (first - second).abs() >= 16 and free.swap_remove(first) and free.swap_remove(second)
    expect space.free_blocks == free.size
    expect space.loads <= loads + 2 and space.loaded.size <= max_loaded
  }

  rest = space.allocate(edit shared, free.size)
  expect Set.of(rest.flat_map(run => List.filled_by(run.length, at => run.start + at))) == free
}

test "a log's block is refused, rather than having its copies close together" {
  var shared = SharedLog.new(two_copies)
  var space = space_with(edit shared, List.filled_by(16, at => 56 + at))
  expect space.allocate_for_log(edit shared, 1) fails :full
}
