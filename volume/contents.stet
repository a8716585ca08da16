// A file's bytes on the device.

import ../catalog/entry { Entry }
import ../disk/blocks
import ../disk/checksum
import ../disk/extent { Extent }
import ../disk/layout { Layout }
import ../disk/zeros
import ../problem { Problem }

// Even an empty file has a block, so that deleting any file frees more than recording that takes.
pub fn blocks_for(layout: Layout, size: Size) -> Size { max(1, size.ceil_div(layout.block_size)) }

// Writes a file to the extents that were allocated for it, and returns its entry.
pub fn write(layout: Layout, name: Str, bytes: [u8], take extents: List<Extent>) -> Entry {
  var rest = bytes
  for extent in extents {
    whole = min(extent.length, rest.size / layout.block_size)
    if whole > 0 {
      blocks.write(extent.start, rest[..whole * layout.block_size])
    }

    rest = rest[whole * layout.block_size..]
    if whole < extent.length {
      var last = List.filled(layout.block_size, u8(0))
      last[..rest.size].copy_from(rest)
      blocks.write(extent.start + whole, last)
    }
  }

  Entry {
    name,
    size: bytes.size,
    checksum: checksum.after_zeros(bytes, zeros.leading(bytes)),
    extents,
  }
}

pub fn read(layout: Layout, entry: Entry) -> List<u8> {
  count = blocks_for(layout, entry.size)
  is_sound = count <= layout.blocks
    and entry.extents.all(extent => extent.end() <= layout.blocks)
    and entry.extents.sum(extent => i128(extent.length)) == count
  if not is_sound { fail Problem.damaged }

  var bytes = List.filled(count * layout.block_size, u8(0)), at = 0
  for extent in entry.extents {
    size = extent.length * layout.block_size
    blocks.read(extent.start, edit bytes[at..at + size])
    at += size
  }

  bytes.truncate(entry.size)
  if checksum.after_zeros(bytes, zeros.leading(bytes)) != entry.checksum { fail Problem.damaged }
  bytes
}
