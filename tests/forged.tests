// Devices whose checksums are right, but whose logs say what can't be true.

import ../catalog/entry { Details }
import ../device { Device }
import ../disk/blocks { Link }
import ../disk/extent { Extent }
import ../disk/fixtures { small, small_disk }
import ../disk/layout { Layout }
import ../disk/log { Stored }
import ../shared/record { Checkpoint, Record, RegionTotals, ShelfTotals }
import ../shared/root { Root }
import ../spacelog { FileSystem }
import ../volume/volume { Volume }

with Device = small_disk()

const largest = 1 << 56
const one_region = Layout { ..small, region_blocks: small.blocks }

test "deleting a file whose blocks are free already is damage" {
  var volume = Volume.format(one_region, 1)
  search = volume.catalog.search("forged")
  details = Details { size: 1, checksum: 0, extents: [Extent { start: 200, length: 1 }] }
  volume.catalog.add(edit volume.shared, search, details)
  volume.commit()

  var files = FileSystem.mount()
  files.write("loads the region", "photo")
  files.delete("forged")
  expect files.commit() fails :damaged
}

test "a change that's outside its region is damage" {
  var volume = Volume.format(small, 1)
  volume.shared.append(0, :freed(Extent { start: largest, length: 1 }))
  volume.commit()
  expect FileSystem.mount() fails :damaged
}

test "a shelf with more files than its log could hold is damage" {
  var volume = Volume.format(small, 1)
  for shelf in 0..2 {
    checkpoint = Checkpoint { stored: Stored {}, since: volume.shared.end() }
    totals = ShelfTotals { files: largest, live_bytes: 0 }
    volume.shared.append(shelf, :shelf_flushed(checkpoint, totals))
  }

  volume.commit()
  expect FileSystem.mount() fails :damaged
}

test "a shared log with no positions left is damage" {
  layout = one_region
  start = largest - largest % layout.payload()
  checkpoint = Checkpoint { stored: Stored {}, since: start }
  free = RegionTotals { free: layout.blocks, longest: layout.blocks, condensed_size: 0 }
  var tail = List<u8>()
  Record { index: 0, event: :region_flushed(checkpoint, free) }.put(edit tail)
  Record {
    index: 0,
    event: :shelf_flushed(checkpoint, ShelfTotals { files: 0, live_bytes: 0 }),
  }.put(edit tail)

  Root { layout, start, end: start + tail.size, last: Link {}, tail }.save(0)

  var files = FileSystem.mount() catch :damaged { return }
  expect files.write("a".repeat(100), "photo") fails :damaged
}
