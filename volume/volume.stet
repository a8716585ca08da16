// A mounted file system's logs, and how they're committed together.

import ../catalog/catalog { Catalog }
import ../catalog/shelf { Shelf }
import ../disk/layout { Layout }
import ../shared/root { Root, Spare }
import ../shared/shared_log { SharedLog }
import ../space/space { MaxLoaded, Space }
import ./replay { replay }

pub type Volume {
  pub readonly layout: Layout,
  pub shared: SharedLog,
  pub space: Space,
  pub catalog: Catalog,
  spare: Spare = 0,
  // Where the shared log ended at the last commit.
  committed: Size = 0,
}

pub fn Volume.format(layout: Layout, max_loaded: MaxLoaded) -> Volume {
  root.erase(layout)
  var volume = Volume {
    layout,
    shared: SharedLog.new(layout),
    space: Space.all_free(layout, max_loaded),
    catalog: Catalog.new(layout, List.filled(layout.regions(), Shelf.empty())),
  }

  roots = volume.space.allocate(edit volume.shared, root.copies)
  if roots[0].start != 0 { panic("an empty device is allocated from its first block") }
  for log in 0..layout.logs() { volume.flush(log) }
  volume.commit()
  volume
}

// This reads the roots and the shared log, and nothing else.
pub fn Volume.mount(max_loaded: MaxLoaded) -> Volume {
  (saved, spare) = Root.load()
  layout = saved.layout
  (shared, records) = SharedLog.open(saved)
  state = replay(layout, saved.start, records)
  Volume {
    layout,
    shared,
    space: Space.new(layout, max_loaded, take state.regions),
    catalog: Catalog.new(layout, take state.shelves),
    spare,
    committed: saved.end,
  }
}

pub fn Volume.commit(edit self) {
  if @shared.end() == @committed { return }

  // The shared log records the allocation of its own blocks. This ends, because a block holds far
  // more than the record that it costs.
  while @shared.full_blocks_in_tail() > 0 { @write_full_blocks() }

  @shared.root().save(@spare)
  @committed = @shared.end()
  @space.release_held()
}

fn Volume.flush(edit self, log: Size) {
  if log % 2 == 0 {
    @space.flush_region(edit @shared, log / 2)
  } else {
    @catalog.flush_shelf(edit @shared, edit @space, log / 2)
  }
}

fn Volume.write_full_blocks(edit self) {
  count = @shared.full_blocks_in_tail()
  targets = @space.allocate_for_log(edit @shared, count)
  @shared.write_blocks(targets)
}
