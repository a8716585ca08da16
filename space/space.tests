import random
import ../device { Device }
import ../disk/fixtures { small, small_disk }

with Device = small_disk()

// Returns a space whose four regions are full, and in which only the last is loaded.
fn full_space(edit shared: SharedLog) -> Space {
  var space = Space.all_free(small, 1)
  expect space.allocate(edit shared, 1000).map(extent => extent.length) == [256, 256, 256, 232]
  space
}

test "freeing loads nothing, and a request loads only a region that can meet it" {
  var shared = SharedLog.new(small), space = full_space(edit shared)
  for start in 0..200 by 2 { space.free(edit shared, Extent { start, length: 1 }) }
  space.free(edit shared, Extent { start: 300, length: 8 })
  expect space.free_blocks == 0
  space.release_held()
  expect space.free_blocks == 108 and space.loaded == [3] and space.loads == 4

  // The first region has far more room, but all of it is in single blocks.
  expect space.allocate(edit shared, 8) == [Extent { start: 300, length: 8 }]
  expect space.loaded == [1] and space.loads == 5
}

test "a load finds that freed neighbors have joined" {
  var shared = SharedLog.new(small), space = full_space(edit shared)
  for start in 10..30 by 4 { space.free(edit shared, Extent { start, length: 4 }) }
  space.release_held()
  expect space.regions[0].summary.longest == 4
  expect space.allocate(edit shared, 20) == [Extent { start: 10, length: 20 }]
}

test "so does condensing, and the next request loads the region that it found" {
  var shared = SharedLog.new(small), space = full_space(edit shared)
  space.free(edit shared, Extent { start: 990, length: 10 })
  for start in 10..210 { space.free(edit shared, Extent { start, length: 1 }) }
  space.release_held()
  for _ in 0..2 { space.flush_region(edit shared, 0, 100) }
  expect space.logs_condensed == 1 and space.loaded == [3]

  expect space.allocate(edit shared, 200) == [Extent { start: 10, length: 200 }]
}

test "no block is given out twice, every free one can be had, and no load is wasted" (seed: u32) {
  var rng = random.new(seed), shared = SharedLog.new(small)
  max_loaded = 1 + rng.below(3)
  var space = Space.all_free(small, max_loaded), is_free = List.filled(1000, true)
  var taken = List<Extent>(), held = List<Extent>()
  for _ in 0..150 {
    if rng.chance(0.2) {
      space.release_held()
      for extent in held.take() { is_free[extent.start..extent.end()].fill(true) }
    } else if rng.chance(0.4) and not taken.is_empty() {
      extent = taken.swap_remove(rng.below(taken.size))
      space.free(edit shared, extent)
      held.push(extent)
    } else {
      count = min(1 + rng.below(1 << rng.below(9)), space.free_blocks)
      summaries = space.regions.map(region => region.summary)
      (loaded_before, loads_before) = (space.loaded, space.loads)
      extents = space.allocate(edit shared, count)
      expect extents.sum(extent => Int(extent.length)) == count
      expect space.loads - loads_before <= extents.size
      if count > 0 and summaries.any(summary => summary.longest >= count) {
        expect extents.size == 1
        expect space.loaded.all(i => loaded_before.has(i) or summaries[i].longest >= count)
      }

      for extent in extents {
        expect is_free[extent.start..extent.end()].all(free => free)
        is_free[extent.start..extent.end()].fill(false)
        taken.push(extent)
      }
    }

    expect space.free_blocks == is_free.count(free => free)
    expect space.regions.count(region => region.is_loaded()) == space.loaded.size <= max_loaded
  }
}
