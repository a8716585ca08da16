// What can be chosen when a device is formatted.

import ./device { Geometry }
import ./disk/layout { BlockSize, DeviceBlocks, Layout, LogCopies, RegionBlocks, SharedLogBlocks }
import ./problem { Problem }

pub data Options {
  // Larger regions mean fewer logs to write to, but take longer to load, and a loaded one takes
  // about half a byte of memory for each block. Very small or very large regions make storing slow:
  // three million files took 2.4 s by default, 93 s with 256 blocks, and 158 s with 2^30.
  region_blocks: Int = 1 << 17,
  // The most blocks of the shared log that startup may have to replay. With more, each flush moves
  // more changes, so a deletion costs fewer writes. The default is about one for each region.
  shared_log_blocks: Int? = none,
  // How many copies each block of every log has, which is 1 or 2. With two, a bad block of a log
  // loses nothing, but bookkeeping takes twice the writes and the room. Files always have one.
  log_copies: Int = 1,
}

pub fn layout_for(options: Options, geometry: Geometry) -> Layout fails Problem {
  chosen = Layout {
    block_size: BlockSize.of(geometry.block_size)
      else fail :bad_layout("a block has to have from 256 to 2^20 bytes"),
    blocks: DeviceBlocks.of(geometry.blocks)
      else fail :bad_layout("the device has to have from 1 to 2^40 blocks"),
    region_blocks: RegionBlocks.of(options.region_blocks)
      else fail :bad_layout("region_blocks has to be from 64 to 2^30"),
    shared_log_blocks: 1,
    log_copies: LogCopies.of(options.log_copies)
      else fail :bad_layout("log_copies has to be 1 or 2"),
  }

  least = chosen.least_shared_log_blocks()
  wanted = options.shared_log_blocks else max(max(16, chosen.regions()), least)
  if SharedLogBlocks.of(wanted) is some(allowed) and allowed >= least {
    return Layout { ..chosen, shared_log_blocks: allowed }
  }

  fail :bad_layout("shared_log_blocks has to be from {least} to 2^30")
}
