// Reads and writes of the device, and the chains of blocks that logs are kept in.
//
// A block of a chain is never changed once it's written. Its header links to the block before it,
// and a link has the checksum of the block that it leads to, so a stale block can't pass for it.

import crc
import ../device { Device }
import ../problem { Problem }
import ./layout { Layout, header_size }

pub fn read(block: Size, edit into: [u8]) {
  if Device.read(block, edit into) is not :done { fail Problem.device_failed }
}

pub fn write(block: Size, bytes: [u8]) {
  if Device.write(block, bytes) is not :done { fail Problem.device_failed }
}

pub fn sync() {
  if Device.sync() is not :done { fail Problem.device_failed }
}

pub data Link { block: Size = 0, checksum: u32 = 0 }

pub fn Link.put(self, edit out: List<u8>) {
  out.put_le64(u64(@block))
  out.put_le32(@checksum)
}

pub fn Link.load(bytes: [u8]) -> Link {
  require bytes.size >= 12

  block = Size.of(bytes.load_le64(0)) else fail Problem.damaged
  Link { block, checksum: bytes.load_le32(8) }
}

// Adds a block to the chain that ends at `previous`, and returns the link to it.
pub fn write_linked(layout: Layout, block: Size, previous: Link, payload: [u8]) -> Link {
  require payload.size <= layout.payload()

  var bytes = List<u8>()
  bytes.reserve(layout.block_size)
  previous.put(edit bytes)
  bytes.grow_to(header_size, 0)
  bytes.extend(payload)
  bytes.grow_to(layout.block_size, 0)
  write(block, bytes)
  Link { block, checksum: crc.crc32c(0, bytes) }
}

// Returns a whole block of a chain, with its header.
pub fn read_linked(layout: Layout, link: Link) -> List<u8> {
  var bytes = List.filled(layout.block_size, u8(0))
  read_linked_into(layout, link, edit bytes)
  bytes
}

fn read_linked_into(layout: Layout, link: Link, edit into: [u8]) {
  if link.block >= layout.blocks { fail Problem.damaged }
  read(link.block, edit into)
  if crc.crc32c(0, into) != link.checksum { fail Problem.damaged }
}

// A chain's blocks and what they hold, both oldest first.
pub data Chain { links: List<Link>, bytes: List<u8> }

// Reads the last `count` blocks of a chain, and leaves room for `extra` bytes to be added.
pub fn read_chain(layout: Layout, last: Link, count: Size, extra: Size) -> Chain {
  claim if succeeds {
    result.links.size == count and result.bytes.size == count * layout.payload()
  }

  if count > layout.blocks { fail Problem.damaged }
  var links = List.filled(count, last), bytes = List.filled(count * layout.payload() + extra, u8(0))
  bytes.truncate(count * layout.payload())
  var block = List.filled(layout.block_size, u8(0))
  for at in reverse 0..count {
    read_linked_into(layout, links[at], edit block)
    bytes.chunk(at, layout.payload()).copy_from(block[header_size..])
    if at > 0 { links[at - 1] = Link.load(block) }
  }

  Chain { links, bytes }
}
