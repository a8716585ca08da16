import random
import ../catalog/entry { Details, Entry }
import ../device { Device }
import ../disk/extent { Extent }
import ../disk/fixtures { small, small_disk }
import ../disk/layout { LogOwner }

with Device = small_disk()

fn add_file(edit volume: Volume, name: Str, blocks: Size) {
  extents = volume.space.allocate(edit volume.shared, blocks)
  search = volume.catalog.search(name)
  volume.catalog.add(edit volume.shared, search, Details { size: 0, checksum: 0, extents })
}

fn free_runs(volume: Volume) -> List<List<Extent>> {
  volume.space.regions.map(region => region.replay(small).runs(:free))
}

fn entries(volume: Volume) -> List<Entry> {
  volume.catalog.shelves.flat_map(shelf => shelf.entries(small))
}

test "mounting gives back what was committed, whichever logs had been flushed" (seed: u32) {
  var rng = random.new(seed), volume = Volume.format(small, 1)
  for _ in 0..60 {
    name = "file {rng.below(20)}"
    search = volume.catalog.search(name)
    if volume.catalog.find(search) is some(found) {
      volume.catalog.remove(edit volume.shared, search, found)
      for extent in found.details.extents { volume.space.free(edit volume.shared, extent) }
    } else {
      add_file(edit volume, name, 1 + rng.below(30))
    }

    if rng.chance(0.5) { volume.flush(rng.below(small.logs())) }
    if rng.chance(0.5) { continue }

    volume.commit()
    mounted = Volume.mount(1)
    expect free_runs(mounted) == free_runs(volume) and entries(mounted) == entries(volume)
    expect mounted.space.free_blocks == volume.space.free_blocks
    expect mounted.catalog.files == volume.catalog.files
    expect mounted.space.loaded.is_empty()
    if rng.chance(0.3) { volume = mounted }
  }
}

test "what wasn't committed is gone after mounting" {
  var volume = Volume.format(small, 1)
  before = free_runs(volume)
  add_file(edit volume, "draft", 3)
  for log in 0..small.logs() { volume.flush(log) }
  mounted = Volume.mount(1)
  expect free_runs(mounted) == before and entries(mounted).is_empty()
}

test "a commit that runs out of blocks fails, and leaves the last commit on the device" {
  var volume = Volume.format(small, 1)
  add_file(edit volume, "kept", 3)
  volume.commit()
  (free_before, entries_before) = (free_runs(volume), entries(volume))

  add_file(edit volume, "a long name".repeat(100), volume.space.free_blocks - each(0..3))
  expect volume.commit() fails :full
  mounted = Volume.mount(1)
  expect free_runs(mounted) == free_before and entries(mounted) == entries_before
}

test "a commit that appends to a wrong block fails as the device's fault, unless it was committed" {
  var volume = Volume.format(Layout { ..small, region_blocks: small.blocks }, 1)
  add_file(edit volume, "a", 1)
  volume.flush(LogOwner.shelf(0).log())
  is_committed = each(false, true)
  if is_committed { volume.commit() }
  Device.corrupt(volume.catalog.shelves[0].log.stored.last.place.first, 70)

  // This name gives the shelf its turn.
  add_file(edit volume, "n".repeat(small.shared_log_bytes()), 1)
  if is_committed {
    expect volume.commit() fails :damaged
  } else {
    expect volume.commit() fails :device_failed
  }
}
