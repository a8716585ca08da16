import ../catalog/entry { Details }
import ../device { Device }
import ../disk/fixtures { small, small_disk }

with Device = small_disk()

type Mistake = leaked | freed_in_use | used_twice

fn add_file(edit volume: Volume, name: Str, extents: [Extent]) {
  search = volume.catalog.search(name)
  volume.catalog.add(edit volume.shared, search, Details { size: 700, checksum: 0, extents })
}

test "an audit notices a block that's leaked, free while in use, or used twice" {
  var volume = Volume.format(small, 1)
  extents = volume.space.allocate(edit volume.shared, 3)
  add_file(edit volume, "a", extents)

  // The bookkeeping is the two roots, and the log that says that they're in use.
  expect audit(volume) == Usage { file_blocks: 3, bookkeeping_blocks: 3, free_blocks: 994 }

  match each(Mistake.all) {
    :leaked => _ = volume.space.allocate(edit volume.shared, 1)
    :freed_in_use => volume.space.free(edit volume.shared, extents[0])
    :used_twice => add_file(edit volume, "b", extents)
  }

  expect audit(volume) fails :damaged
}
