// The free blocks that files may not take. A deletion has to be committed before its blocks can be
// used, and committing takes blocks, so without these a full device would stay full.

import ../disk/layout { Layout, blocks_near_a_copy }
import ../space/records { condensed_bytes_per_block }

// This has what depends only on the layout, since every write needs it.
pub type Reserve { layout: Layout, pub readonly for_commits: Size, condensed_region_bytes: Size }

pub fn Reserve.new(layout: Layout) -> Reserve {
  condensed_region_bytes = layout.blocks_in_region(0) * condensed_bytes_per_block
  Reserve { layout, for_commits: for_commits(layout), condensed_region_bytes }
}

// A file in the most pieces possible has one for every other block of the device. Writing it and
// then deleting it takes about 50 bytes of records for each piece.
const record_bytes_per_block = 32

// Enough for any commit, however many deletions come after the last write.
fn for_commits(layout: Layout) -> Size {
  // The shared log may grow to its limit, and be written anew while its old blocks are held. What's
  // in it, and a commit's worth more, may then move to the other logs.
  shared_log = 4 * (layout.shared_log_blocks + 1)

  // A flush may add a partly filled block, and write another again. A commit flushes a log at most
  // twice.
  flushes = 4 * layout.logs()

  // The last few free blocks may be too close together to hold two copies.
  unusable = if layout.log_copies == 2 { blocks_near_a_copy } else { 0 }

  records = layout.log_blocks(layout.blocks * record_bytes_per_block)
  layout.log_copies * (shared_log + flushes + records) + unusable
}

// Enough to condense any one log, given the size of the catalog's live records. Without this, new
// files would take each block as it was freed, and the logs of a full device would only ever grow.
pub fn Reserve.for_condensing(self, catalog_bytes: Size) -> Size {
  @layout.log_copies * @layout.log_blocks(max(catalog_bytes, @condensed_region_bytes))
}

// A new file's name is written to the shared log and to its shelf, which may later be condensed.
pub fn for_name(layout: Layout, name: Str) -> Size {
  3 * layout.log_copies * layout.log_blocks(name.size)
}
