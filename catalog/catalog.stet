// Every file's entry, spread over shelves by the hash of its name.

import ../disk/layout { Layout }
import ../disk/log { appends_or_shrinks }
import ../shared/record { Checkpoint }
import ../shared/shared_log { SharedLog }
import ../space/space { Space }
import ./entry { Entry }
import ./shelf { Found, Shelf, hash_of }

// There are as many shelves as regions.
pub type Catalog {
  layout: Layout,
  pub readonly shelves: List<Shelf>,
  pub readonly files: Size,
  // The total of the shelves' `live_bytes`.
  pub readonly live_bytes: Size,
  pub readonly logs_condensed: Size = 0,
}

pub fn Catalog.new(layout: Layout, take shelves: List<Shelf>) -> Catalog {
  files = shelves.sum(shelf => Int(shelf.totals.files))
  live_bytes = shelves.sum(shelf => Int(shelf.totals.live_bytes))
  Catalog { layout, shelves, files, live_bytes }
}

fn Catalog.shelf_for(self, name: Str) -> Size { Size(hash_of(name) % u64(@shelves.size)) }

pub fn Catalog.find(edit self, name: Str) -> Found? {
  index = @shelf_for(name)
  @shelves[index].find(@layout, name)
}

// No file may have this name already.
pub fn Catalog.add(edit self, edit shared: SharedLog, entry: Entry) {
  index = @shelf_for(entry.name)
  encoded = entry.encode()
  @live_bytes += @shelves[index].add(encoded)
  shared.append(index, :added(encoded))
  @files += 1
}

// There mustn't have been a commit since the file was found, as that may move its record.
pub fn Catalog.remove(edit self, edit shared: SharedLog, found: Found) {
  index = @shelf_for(found.entry.name)
  @shelves[index].remove(found)
  shared.append(index, :removed(found.span))
  @files -= 1
  @live_bytes -= found.span.size
}

// Moves a shelf's waiting changes to its own log.
pub fn Catalog.flush_shelf(
  edit self,
  edit shared: SharedLog,
  edit space: Space,
  index: Size,
  spare_blocks: Size,
) {
  require index < @shelves.size
  claim if succeeds {
    appends_or_shrinks(@layout, old @shelves[index].log, @shelves[index].log.stored.size)
  }

  since = shared.end()
  edit shelf = @shelves[index]
  plan = shelf.plan_flush(@layout, spare_blocks)
  @logs_condensed += Int(plan.is_condensing)
  shelf.flush(@layout, plan, space.allocate_for_log(edit shared, plan.blocks_needed(@layout)))
  space.free_from_log(edit shared, plan.dropped)
  shared.append(index, :shelf_flushed(Checkpoint { stored: shelf.log.stored, since }, shelf.totals))
}
