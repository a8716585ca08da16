// How a device is divided up. This is fixed when it's formatted.

// Each block of bookkeeping sets this many bytes aside for its header.
pub const header_size = 64

// These ranges are what the format's fields and the allocator's arithmetic can hold.
pub type BlockSize = Int where 256 <= it <= 1 << 20
pub type DeviceBlocks = Int where 1 <= it <= 1 << 40
pub type RegionBlocks = Int where 64 <= it <= 1 << 30
pub type SharedLogBlocks = Int where 1 <= it <= 1 << 30
pub type LogCopies = Int where 1 <= it <= 2

// A CRC is the same for any bytes of one size that end with their own, so it can't tell such files
// apart. It's only kept for the devices that were formatted with it.
pub type FileChecksum = crc32c | xxh64

// Damage comes in runs, so the numbers of a block's two copies differ by at least this much.
pub const least_copy_distance = 16

// How many blocks, at most, are closer than that to a first copy, including the copy itself.
pub const blocks_near_a_copy = 2 * least_copy_distance - 1

pub data Layout {
  block_size: BlockSize,
  blocks: DeviceBlocks,
  region_blocks: RegionBlocks,
  shared_log_blocks: SharedLogBlocks,
  // How many copies each block of a log has.
  log_copies: LogCopies = 1,
  file_checksum: FileChecksum = :xxh64,
}

// How many bytes of a log fit in one block.
pub fn Layout.payload(self) -> Size { @block_size - header_size }

// How many blocks a log of this many bytes takes.
pub fn Layout.log_blocks(self, bytes: Size) -> Size {
  claim (result - 1) * (@block_size - header_size) < bytes <= result * (@block_size - header_size)

  bytes.ceil_div(@payload())
}

pub fn Layout.regions(self) -> Size { @blocks.ceil_div(@region_blocks) }

// The last region may be smaller than the others.
pub fn Layout.blocks_in_region(self, index: Size) -> Size {
  require index < @regions()

  min(@region_blocks, @blocks - index * @region_blocks)
}

// Each region and each shelf has a log, and there are as many shelves as regions.
pub fn Layout.logs(self) -> Size { 2 * @regions() }

// The region or the shelf that a log belongs to, by its index.
pub type LogOwner = region(Size) | shelf(Size)

// The logs are numbered in the order of their turns: region 0's, shelf 0's, region 1's and so on.
pub fn LogOwner.log(self) -> Int {
  match self {
    :region(index) => 2 * index
    :shelf(index) => 2 * index + 1
  }
}

pub fn owner_of(log: Size) -> LogOwner {
  claim result.log() == log

  if log % 2 == 0 { :region(log / 2) } else { :shelf(log / 2) }
}

// Flushing a log adds a checkpoint and a few other records to the shared log. That has to hold
// several times as much for every log, or it would fill up with nothing but flushes.
const least_shared_bytes_per_log = 256

pub fn Layout.least_shared_log_blocks(self) -> Size {
  @log_blocks(@logs() * least_shared_bytes_per_log)
}

// The most bytes of the shared log that a commit may leave for startup to replay.
pub fn Layout.shared_log_bytes(self) -> Size { @shared_log_blocks * @payload() }
