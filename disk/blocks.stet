// Reads and writes of the device, and the chains of blocks that logs are kept in.
//
// A block of a chain is never changed once it's written. Its header links to the block before it,
// and a link has the checksum of the block that it leads to, so a stale block can't pass for it.
// A block may have a second copy, with the same bytes, and then a link says where both are.

import crc
import ../device { Device }
import ../problem { Problem }
import ./layout { Layout, header_size }

pub fn read(block: Size, edit into: [u8]) {
  if Device.read(block, edit into) is not :done { fail Problem.device_failed }
}

// Returns none if the block can't be read.
pub fn read_if_possible(block: Size, block_size: Size) -> List<u8>? {
  var bytes = List.filled(block_size, u8(0))
  read(block, edit bytes) catch _ { return none }
  bytes
}

pub fn write(block: Size, bytes: [u8]) {
  if Device.write(block, bytes) is not :done { fail Problem.device_failed }
}

pub fn sync() {
  if Device.sync() is not :done { fail Problem.device_failed }
}

// Where the copies of one block of bookkeeping are.
pub data Place { first: Size = 0, second: Size? = none }

pub fn Place.blocks(self) -> List<Size> {
  if @second is some(second) { [@first, second] } else { [@first] }
}

pub fn Place.is_within(self, layout: Layout) -> Bool { max(@first, @second else 0) < layout.blocks }

pub data Link { place: Place = Place {}, checksum: u32 = 0 }

// Block 0 is a root's, so it can stand for no second copy.
pub fn Link.put(self, edit out: List<u8>) {
  out.put_le64(u64(@place.first))
  out.put_le32(@checksum)
  out.put_le64(u64(@place.second else 0))
}

pub fn Link.load(bytes: [u8]) -> Link {
  require bytes.size >= 20

  first = Size.of(bytes.load_le64(0)) else fail Problem.damaged
  second = Size.of(bytes.load_le64(12)) else fail Problem.damaged
  place = Place { first, second: if second == 0 { none } else { second } }
  Link { place, checksum: bytes.load_le32(8) }
}

// Whether these are the bytes of the block that the link leads to.
pub fn Link.matches(self, bytes: [u8]) -> Bool { crc.crc32c(0, bytes) == @checksum }

// Adds a block to the chain that ends at `previous`, and returns the link to it.
pub fn write_linked(layout: Layout, place: Place, previous: Link, payload: [u8]) -> Link {
  require payload.size <= layout.payload()

  // Each copy gets bytes that the link will accept, and nothing else is written.
  claim before Device.write(block, _) { block == place.first or place.second == block }
  claim if succeeds {
    result.place == place
      and Device.write(block: place.first) returned :done
      and (if place.second is some(second) { Device.write(block: second) returned :done })
      and every Device.write(_, bytes) returned _ { result.matches(bytes) }
  }

  var bytes = List<u8>()
  bytes.reserve(layout.block_size)
  previous.put(edit bytes)
  bytes.grow_to(header_size, 0)
  bytes.extend(payload)
  bytes.grow_to(layout.block_size, 0)
  write(place.first, bytes)
  if place.second is some(second) { write(second, bytes) }
  Link { place, checksum: crc.crc32c(0, bytes) }
}

// Returns a whole block of a chain, with its header.
pub fn read_linked(layout: Layout, link: Link) -> List<u8> {
  var bytes = List.filled(layout.block_size, u8(0))
  read_linked_into(layout, link, edit bytes)
  bytes
}

// Fails unless each of these new blocks has a copy that reads back as it was written.
pub fn read_back(layout: Layout, links: [Link]) {
  claim if succeeds {
    every link in links { has_read_intact_copy(link) }
  }

  claim if fails { fails Problem.device_failed }

  for link in links {
    _ = read_linked(layout, link) catch _ { fail Problem.device_failed }
  }
}

// Every read of a log comes down to this, apart from a scrub's.
fn read_linked_into(layout: Layout, link: Link, edit into: [u8]) {
  // One intact copy is enough, whatever became of the other.
  claim succeeds == has_read_intact_copy(link)
  claim if succeeds { link.matches(into) }
  claim if fails and link.place.is_within(layout) { has_tried_each_copy(link.place) }
  claim if fails {
    if has_failed_read() { fails Problem.device_failed } else { fails Problem.damaged }
  }

  // No copy is read that isn't needed, and none is repaired.
  claim before Device.read(_, _) { not has_read_intact_copy(link) }
  claim never uses Device.write

  if not link.place.is_within(layout) { fail Problem.damaged }
  read_copy(link, link.place.first, edit into) catch problem {
    second = link.place.second else fail problem
    read_copy(link, second, edit into) catch :damaged { fail problem }
  }
}

fn read_copy(link: Link, block: Size, edit into: [u8]) {
  read(block, edit into)
  if not link.matches(into) { fail Problem.damaged }
}

pub spec fn has_read_intact_copy(link: Link) -> Bool {
  any Device.read(_, bytes) returned :done { link.matches(bytes) }
}

pub spec fn has_tried_each_copy(place: Place) -> Bool {
  Device.read(block: place.first) called
    and if place.second is some(second) { Device.read(block: second) called }
}

pub spec fn has_failed_read() -> Bool {
  any Device.read(_, _) returned answer { answer is not :done }
}

pub spec fn has_failed_sync() -> Bool {
  any Device.sync() returned answer { answer is not :done }
}

pub spec fn has_failed_write_or_sync() -> Bool {
  has_failed_sync() or any Device.write(_, _) returned answer { answer is not :done }
}

pub spec fn is_synced_after_reads() -> Bool {
  after Device.read(_, _) returned _ { Device.sync returned :done }
}

pub spec fn is_synced_after_writes() -> Bool {
  after Device.write(_, _) returned _ { Device.sync returned :done }
}

// A chain's blocks and what they hold, both oldest first.
pub data Chain { links: List<Link>, bytes: List<u8> }

// Reads the last `count` blocks of a chain, and leaves room for `extra` bytes to be added.
pub fn read_chain(layout: Layout, last: Link, count: Size, extra: Size) -> Chain {
  claim if succeeds {
    result.links.size == count and result.bytes.size == count * layout.payload()
  }

  if count > layout.blocks { fail Problem.damaged }
  var links = List.filled(count, last), bytes = List.filled(count * layout.payload() + extra, u8(0))
  bytes.truncate(count * layout.payload())
  var block = List.filled(layout.block_size, u8(0))
  for at in reverse 0..count {
    read_linked_into(layout, links[at], edit block)
    bytes.chunk(at, layout.payload()).copy_from(block[header_size..])
    if at > 0 { links[at - 1] = Link.load(block) }
  }

  Chain { links, bytes }
}
