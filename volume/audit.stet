// Checks the logs against what the files and the bookkeeping really use.

import ../disk/extent { Extent }
import ../disk/log { Log }
import ../problem { Problem }
import ../shared/root { Root }
import ../shared/shared_log { SharedLog }
import ../space/bitmap { Bitmap }
import ./volume { Volume }

// These add up to the size of the device.
pub data Usage { file_blocks: Int = 0, bookkeeping_blocks: Int = 0, free_blocks: Int = 0 }

// For each region, the blocks that nothing has been found to use yet.
type Unclaimed { region_blocks: Size, regions: List<Bitmap> }

fn Unclaimed.claim_extent(edit self, extent: Extent) {
  edit region = @regions.get(extent.start / @region_blocks) else fail Problem.damaged
  within = Extent { start: extent.start % @region_blocks, length: extent.length }
  if not region.mark(within, :used) { fail Problem.damaged }
}

pub fn audit(volume: Volume) -> Usage {
  layout = volume.layout
  regions = volume.space.regions.map(region => Bitmap.all_free(region.summary.blocks))
  var unclaimed = Unclaimed { region_blocks: layout.region_blocks, regions }, usage = Usage {}
  for block in bookkeeping_blocks(volume) {
    unclaimed.claim_extent(Extent { start: block, length: 1 })
    usage.bookkeeping_blocks += 1
  }

  for shelf in volume.catalog.shelves {
    for entry in shelf.entries(layout) {
      for extent in entry.details.extents {
        unclaimed.claim_extent(extent)
        usage.file_blocks += extent.length
      }
    }
  }

  for index, region in volume.space.regions {
    free = region.replay(layout)
    if free != unclaimed.regions[index] { fail Problem.damaged }
    if free.count_free() != region.totals().free { fail Problem.damaged }
    usage.free_blocks += free.count_free()
  }

  usage
}

// Finds these by reading them, so that damage to any is noticed.
fn bookkeeping_blocks(volume: Volume) -> List<Size> {
  (shared, _) = SharedLog.open(Root.reread(volume.layout))
  var blocks = List.filled_by(root.copies, block => Size(block))
  for place in shared.places() { blocks.append(place.blocks()) }
  for region in volume.space.regions { blocks.append(blocks_of(volume, region.log)) }
  for shelf in volume.catalog.shelves { blocks.append(blocks_of(volume, shelf.log)) }
  blocks
}

fn blocks_of(volume: Volume, log: Log) -> List<Size> {
  log.read(volume.layout).links.flat_map(link => link.place.blocks())
}
