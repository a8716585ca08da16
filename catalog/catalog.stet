// Every file's entry, spread over shelves by the hash of its name.

import xxh
import ../disk/blocks { Link }
import ../disk/layout { Layout }
import ../disk/log { appends_or_shrinks }
import ../disk/wire
import ../shared/record { Checkpoint }
import ../shared/shared_log { SharedLog }
import ../space/space { Space }
import ./entry { Details }
import ./shelf { Expected, Found, Query, Shelf }

// There are as many shelves as regions.
pub type Catalog {
  layout: Layout,
  pub readonly shelves: List<Shelf>,
  pub readonly files: Size,
  // The total of the shelves' `live_bytes`.
  pub readonly live_bytes: Size,
  pub readonly logs_condensed: Size = 0,
  // Each new entry is encoded here.
  entry: List<u8> = [],
}

pub fn Catalog.new(layout: Layout, take shelves: List<Shelf>) -> Catalog {
  files = shelves.sum(shelf => Int(shelf.totals.files))
  live_bytes = shelves.sum(shelf => Int(shelf.totals.live_bytes))
  Catalog { layout, shelves, files, live_bytes }
}

// A name that's being looked up, and the number of its shelf. It's only good until the next commit.
pub data Search { index: Size, query: Query }

// Starts to look up a name. Work that's done between this and `find` overlaps the wait for memory.
pub fn Catalog.search(edit self, name: Str, expected: Expected = :present) -> Search {
  from name

  index = Size(xxh.xxh64(name) % u64(@shelves.size))
  Search { index, query: @shelves[index].query(@layout, name, expected) }
}

pub fn Catalog.find(self, search: Search) -> Found? {
  @shelves[search.index].find(@layout, search.query)
}

// No file may have this name already.
pub fn Catalog.add(edit self, edit shared: SharedLog, search: Search, details: Details) {
  @entry.clear()
  wire.put_bytes(edit @entry, search.query.name)
  details.put(edit @entry)
  @live_bytes += @shelves[search.index].add(search.query, @entry)
  shared.append(search.index, :added(@entry))
  @files += 1
}

// The catalog mustn't have changed since the file was found.
pub fn Catalog.remove(edit self, edit shared: SharedLog, search: Search, found: Found) {
  @shelves[search.index].remove(found)
  shared.append(search.index, :removed(found.span))
  @files -= 1
  @live_bytes -= found.span.size
}

// Moves a shelf's waiting changes to its own log, and returns its new blocks.
pub fn Catalog.flush_shelf(
  edit self,
  edit shared: SharedLog,
  edit space: Space,
  index: Size,
  spare_blocks: Size,
) -> List<Link> {
  require index < @shelves.size
  claim if succeeds {
    appends_or_shrinks(@layout, old @shelves[index].log, @shelves[index].log.stored.size)
  }

  since = shared.end()
  edit shelf = @shelves[index]
  plan = shelf.plan_flush(@layout, spare_blocks)
  @logs_condensed += Int(plan.is_condensing)
  targets = space.allocate_for_log(edit shared, plan.blocks_needed(@layout))
  written = shelf.flush(@layout, plan, targets)
  space.free_from_log(edit shared, plan.dropped)
  shared.append(index, :shelf_flushed(Checkpoint { stored: shelf.log.stored, since }, shelf.totals))
  written
}
