// Finds out which blocks hold what, so that a test can choose the ones to spoil.

import ../../disk/blocks { Place }
import ../../disk/log { Log }
import ../../volume/volume { Volume }

// Where the last commit left each log's blocks, oldest first, and each file's blocks.
pub data Survey {
  shared_log: List<Place>,
  regions: List<List<Place>>,
  shelves: List<List<Place>>,
  blocks_of: Map<Text, List<Size>> = Map(),
  shelf_of: Map<Text, Size> = Map(),
}

pub fn survey() -> Survey {
  volume = Volume.mount(1)
  var found = Survey {
    shared_log: volume.shared.places(),
    regions: volume.space.regions.map(region => places_of(volume, region.log)),
    shelves: volume.catalog.shelves.map(shelf => places_of(volume, shelf.log)),
  }

  for index, shelf in volume.catalog.shelves {
    for entry in shelf.entries(volume.layout) {
      found.shelf_of[entry.name] = index
      found.blocks_of[entry.name] = entry.details.extents.flat_map(extent => {
        List.filled_by(extent.length, at => Size(extent.start + at))
      })
    }
  }

  found
}

fn places_of(volume: Volume, log: Log) -> List<Place> {
  log.read(volume.layout).links.map(link => link.place)
}

pub fn Survey.logs(self) -> List<List<Place>> { [@shared_log].list() + @regions + @shelves }

// Every copy of every block of a log.
pub fn Survey.log_blocks(self) -> List<Size> {
  @logs().flat_map(log => log.flat_map(place => place.blocks()))
}
