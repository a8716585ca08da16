// A file's bytes on the device.

import crc
import xxh
import ../catalog/entry { Details }
import ../device { Device }
import ../disk/blocks { has_failed_write_or_sync }
import ../disk/checksum
import ../disk/extent { Extent }
import ../disk/layout { Layout }
import ../disk/zeros
import ../problem { Problem }

// Even an empty file has a block, so that deleting any file frees more than recording that takes.
pub fn blocks_for(layout: Layout, size: Size) -> Size { max(1, size.ceil_div(layout.block_size)) }

// A file's bytes, and what one pass over them found. `blank` is how many zeros they start with.
pub data Scanned { bytes: [u8], blank: Size, checksum: u32 }

pub fn scan(layout: Layout, bytes: [u8]) -> Scanned {
  from bytes
  claim result.bytes == bytes and zeros.are_zeros(bytes, 0, result.blank)
  claim if layout.file_checksum == :crc32c { result.checksum == crc.crc32c_of(0, bytes) }

  // Neither checksum has to go through the zeros. The hash takes their count as its seed.
  blank = zeros.leading(bytes)
  sum = match layout.file_checksum {
    :crc32c => checksum.after_zeros(bytes, blank)
    :xxh64 => u32.wrap(xxh.xxh64(bytes[blank..], seed: u64(blank)))
  }

  Scanned { bytes, blank, checksum: sum }
}

// Pads each file's last block with zeros.
pub type Writer {
  block: List<u8>,
  // The block is all zeros from here on.
  filled: Size = 0,
}

pub fn Writer.new(layout: Layout) -> Writer {
  Writer { block: List.filled(layout.block_size, u8(0)) }
}

// Writes a file to the extents that were allocated for it.
pub fn Writer.write(edit self, file: Scanned, extents: [Extent]) {
  var rest = file.bytes
  for extent in extents {
    whole = min(extent.length, rest.size / @block.size)
    if whole > 0 { blocks.write(extent.start, rest[..whole * @block.size]) }

    rest = rest[whole * @block.size..]
    if whole < extent.length {
      @pad(if file.blank == file.bytes.size { [] } else { rest })
      blocks.write(extent.start + whole, @block)
    }
  }
}

fn Writer.pad(edit self, bytes: [u8]) {
  if not bytes.is_empty() { @block[..bytes.size].copy_from(bytes) }
  if bytes.size < @filled { @block[bytes.size..@filled].fill(0) }
  @filled = bytes.size
}

pub fn read(layout: Layout, details: Details) -> List<u8> {
  count = blocks_for(layout, details.size)
  is_sound = count <= layout.blocks
    and details.extents.all(extent => extent.end() <= layout.blocks)
    and details.extents.sum(extent => i128(extent.length)) == count
  if not is_sound { fail Problem.damaged }

  var bytes = List.filled(count * layout.block_size, u8(0)), at = 0
  for extent in details.extents {
    size = extent.length * layout.block_size
    blocks.read(extent.start, edit bytes[at..at + size])
    at += size
  }

  bytes.truncate(details.size)
  if scan(layout, bytes).checksum != details.checksum { fail Problem.damaged }
  bytes
}

// Erasing writes at most this many bytes at once, so a large file takes no more memory than that.
const most_zeros_per_write = 1 << 20

// Writes zeros over a file's extents, and makes them durable. If any write fails, this does too,
// but only once it has done that for every block that takes them.
pub fn erase(layout: Layout, extents: [Extent]) {
  // It writes only zeros, and only inside the extents.
  claim before Device.write(first, bytes) {
    zeros.are_zeros(bytes, 0, bytes.size) and any extent in extents {
      extent.start <= first and bytes.size <= (extent.end() - first) * layout.block_size
    }
  }

  // Even if it fails, no block is left out unless that very block refused, and a sync is tried
  // last.
  claim every extent in extents {
    every block in extent.start..extent.end() {
      has_written(layout, block) or has_refused(layout, block)
    }
  }

  claim after Device.write(_, _) returned _ { Device.sync called }

  // So if it succeeds, no block refused, and that sync was done.
  claim fails == has_failed_write_or_sync()

  var has_failed = false
  for extent in extents {
    invariant has_failed == has_failed_write_or_sync()

    var at = extent.start
    while at < extent.end() {
      invariant has_failed == has_failed_write_or_sync()

      count = min(extent.end() - at, most_zeros_per_write / layout.block_size)
      write_zeros(layout, at, count) catch _ {
        // One bad block fails a whole write, and may keep it from the others.
        has_failed = true
        for block in at..at + count {
          write_zeros(layout, block, 1) catch _ {}
        }
      }

      at += count
    }
  }

  blocks.sync()
  if has_failed { fail Problem.device_failed }
}

fn write_zeros(layout: Layout, first: Size, count: Size) {
  blocks.write(first, List.filled(count * layout.block_size, u8(0)))
}

spec fn has_written(layout: Layout, block: Int) -> Bool {
  any Device.write(first, bytes) returned :done {
    first <= block and (block - first + 1) * layout.block_size <= bytes.size
  }
}

spec fn has_refused(layout: Layout, block: Int) -> Bool {
  any Device.write(first, bytes) returned answer {
    answer is not :done and first == block and bytes.size == layout.block_size
  }
}
