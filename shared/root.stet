// The root. Writing it is what commits a change, and it's the only block in use that a commit
// overwrites. Scrubs and erases overwrite others.
//
// It has the layout, says where the shared log is, and holds that log's last few bytes, so a small
// commit writes nothing else. There are two copies, in the device's first two blocks.

import crc
import ../device { Device }
import ../disk/blocks {
  Link, Place, has_failed_read, has_failed_write_or_sync, has_tried_each_copy,
  is_synced_after_writes,
}
import ../disk/layout {
  BlockSize, DeviceBlocks, Layout, RegionBlocks, SharedLogBlocks, header_size,
}
import ../problem { Problem }

pub const copies = 2
pub const place = Place { first: 0, second: 1 }

const magic = "spacelg1"

// What the format has gained is kept as flags in the top byte of the count of blocks. So a version
// that doesn't know a flag finds its marker but an impossible number, and calls that damage.
const two_copies_flag: u64 = 1 << 56
const xxh64_flag: u64 = 1 << 57

// The shared log runs from position `start` to `end`. `last` is its newest full block, and `tail`
// is what comes after that.
pub data Root { layout: Layout, start: Size, end: Size, last: Link, tail: List<u8> }

// How many blocks the shared log has, apart from its tail.
pub fn Root.chain_blocks(self) -> Size { @end / @layout.payload() - @start / @layout.payload() }

// The block that a copy is in.
pub type RootBlock = Int where 0 <= it < copies

// Commits this root. All that it leads to has to be durable already.
pub fn Root.save(self, first: RootBlock) {
  // One copy is durable before the other is written.
  claim before Device.write(_, _) { is_synced_after_writes() }

  // The order matters, since the second copy may be the only one that's intact.
  claim before Device.write(block, _) {
    block == first or Device.write(block: first) returned :done
  }

  // Both copies are written, and both are durable before this returns.
  claim if succeeds {
    Device.write.calls.size == 2
      and Device.write(block: 0) returned :done
      and Device.write(block: 1) returned :done
      and is_synced_after_writes()
  }

  bytes = @encode()
  blocks.write(first, bytes)
  blocks.sync()

  // With just one copy, damage to it would look like a torn write, and silently undo a commit.
  blocks.write(1 - first, bytes)
  blocks.sync()
}

// What can be wrong with one copy while the other is intact. An older root could come back after
// damage, and take away files that were seen. A copy that can't be read, or that has wrong bytes,
// may really hold a later commit, and could come back after its blocks had been used again.
pub type Flaw = older | unreadable | wrong_bytes

// `intact` has the bytes of the good copy, to write over the flawed one.
pub data Repair { flaw: Flaw, intact: List<u8> }

// The copy that the root wasn't taken from. A commit overwrites this one first, so that the last
// commit is safe if that write is torn. No free block may be written while it's owed a repair.
pub type OtherCopy { pub readonly block: RootBlock, pub readonly owed: Repair? = none }

// A device that's being formatted has no root to put right or to keep safe.
pub fn OtherCopy.for_new_device() -> OtherCopy { OtherCopy { block: 0 } }

// Whether a mount has to fail if the repair can't be made. With wrong bytes, it can wait until
// something is to be changed.
pub fn OtherCopy.is_urgent(self) -> Bool { @owed?.flaw is some(:older | :unreadable) }

// Makes the repair that's owed, if there is one. It's still owed if this fails.
pub fn OtherCopy.repair(edit self) {
  claim Device.write.calls.size <= 1
  claim before Device.write(block, bytes) {
    old @owed is some(repair) and block == old @block and bytes == repair.intact
  }

  claim if succeeds and old @owed is some(repair) {
    Device.write(block: @block, bytes: repair.intact) returned :done and is_synced_after_writes()
  }

  claim fails == has_failed_write_or_sync()
  claim @block == old @block and @owed == if succeeds { none } else { old @owed }

  repair = @owed else return
  blocks.write(@block, repair.intact)
  blocks.sync()
  @owed = none
}

// The newest root that's intact, and how the other copy was found.
pub data Loaded { root: Root, other_copy: OtherCopy }

// Reads both copies, as a mount does first.
pub fn Root.load() -> Loaded {
  claim never uses Device.write

  // One intact copy is enough, whatever became of the other.
  claim if succeeds { has_read(result.root) }
  claim if fails {
    not has_read_any_root() or has_read_oversized_root() or has_failed_write_or_sync()
  }

  claim if fails and Device.read called { has_tried_each_copy(place) }

  // A caller may format on hearing anything else.
  claim if fails and has_failed_read() and not has_read_any_root() { fails Problem.device_failed }
  claim if fails Problem.not_formatted { not has_failed_read() }

  // Each bad copy is owed a repair, which is urgent if the copy couldn't be read.
  claim if succeeds {
    every Device.read(block, found) returned answer {
      (answer is :done and decode(found) is not none)
        or (result.other_copy.block == block
          and result.other_copy.owed is not none
          and (answer is :done or result.other_copy.is_urgent()))
    }
  }

  // A repair has the bytes of the root that was taken, as they were read from its own block.
  claim if succeeds and result.other_copy.owed is some(repair) {
    decode(repair.intact) == result.root
      and any Device.read(block, found) returned :done {
        block == 1 - result.other_copy.block and found == repair.intact
      }
  }

  geometry = Device.geometry()
  if geometry.blocks < copies or BlockSize.of(geometry.block_size) is none {
    fail Problem.not_formatted
  }

  // After a failure that wasn't a power cut, the newest root may be readable but not yet durable.
  blocks.sync()
  (first, second) = read_copies(geometry.block_size)
  if first is some(a) and second is some(b) and not resembles_root(a) and not resembles_root(b) {
    fail Problem.not_formatted
  }

  loaded = newest_of(first, second)
  if loaded.root.layout.blocks > geometry.blocks { fail Problem.damaged }
  loaded
}

// Reads a mounted file system's root again, as the next mount would find it.
pub fn Root.reread(layout: Layout) -> Root {
  claim if fails { has_tried_each_copy(place) and not has_read_any_root() }
  claim if fails and has_failed_read() { fails Problem.device_failed }

  (first, second) = read_copies(layout.block_size)
  newest_of(first, second).root
}

spec fn has_read(root: Root) -> Bool {
  any Device.read(_, bytes) returned :done { decode(bytes) == root }
}

spec fn has_read_any_root() -> Bool {
  any Device.read(_, bytes) returned :done { decode(bytes) is not none }
}

spec fn has_read_oversized_root() -> Bool {
  any Device.read(_, bytes) returned :done {
    decode(bytes) is some(root)
      and any Device.geometry() returned geometry { root.layout.blocks > geometry.blocks }
  }
}

// Each copy has a read of its own, since one bad sector fails a whole read.
fn read_copies(block_size: Size) -> (List<u8>?, List<u8>?) {
  (blocks.read_if_possible(0, block_size), blocks.read_if_possible(1, block_size))
}

fn newest_of(first: List<u8>?, second: List<u8>?) -> Loaded {
  flaw: Flaw = if first is none or second is none { :unreadable } else { :wrong_bytes }
  match (root_in(first), root_in(second)) {
    (some(a), some(b)) if a.end == b.end => Loaded { root: a, other_copy: OtherCopy { block: 1 } }
    (some(a), some(b)) if a.end > b.end => Loaded { root: a, other_copy: flawed(1, :older, first) }
    (some(_), some(b)) => Loaded { root: b, other_copy: flawed(0, :older, second) }
    (some(a), none) => Loaded { root: a, other_copy: flawed(1, flaw, first) }
    (none, some(b)) => Loaded { root: b, other_copy: flawed(0, flaw, second) }
    (none, none) => fail if flaw == :unreadable { Problem.device_failed } else { Problem.damaged }
  }
}

fn flawed(block: RootBlock, flaw: Flaw, good_copy: List<u8>?) -> OtherCopy {
  intact = good_copy else panic("the root came from this copy")
  OtherCopy { block, owed: Repair { flaw, intact } }
}

fn root_in(block: List<u8>?) -> Root? { decode(try block) }

// A caller may format a device that has no root, so a damaged byte or two mustn't hide one.
fn resembles_root(block: [u8]) -> Bool {
  var wrong = 0
  for at, byte in magic.bytes { wrong += Int(block[at] != byte) }
  wrong <= 2
}

// Blanks both copies, so that an old file system can't be mounted while a new one overwrites it.
pub fn invalidate(layout: Layout) {
  claim before Device.write(_, bytes) { bytes.size == copies * layout.block_size }
  claim if succeeds {
    Device.write(block: 0) returned :done and is_synced_after_writes()
  }

  blocks.write(0, List.filled(copies * layout.block_size, u8(0)))
  blocks.sync()
}

fn Root.encode(self) -> List<u8> {
  require @tail.size == @end % @layout.payload()

  var bytes = copy magic.bytes, count = u64(@layout.blocks)
  if @layout.log_copies == 2 { count |= two_copies_flag }
  if @layout.file_checksum == :xxh64 { count |= xxh64_flag }
  bytes.put_le64(count)
  bytes.put_le32(u32(@layout.region_blocks))
  bytes.put_le32(u32(@layout.shared_log_blocks))
  bytes.put_le64(u64(@start))
  bytes.put_le64(u64(@end))
  @last.put(edit bytes)

  // The checksum goes at the end of the header, and covers the whole block with zeros in its place.
  bytes.grow_to(header_size, 0)
  bytes.extend(@tail)
  bytes.grow_to(@layout.block_size, 0)
  bytes.store_le32(header_size - 4, crc.crc32c(0, bytes))
  bytes
}

// Returns none unless the block is an intact root.
pub fn decode(block: [u8]) -> Root? {
  block_size = try BlockSize.of(block.size)
  var bytes = copy block
  bytes.store_le32(header_size - 4, 0)
  if not block.starts_with(magic) or crc.crc32c(0, bytes) != block.load_le32(header_size - 4) {
    return none
  }

  count = block.load_le64(8)
  layout = Layout {
    block_size,
    blocks: try DeviceBlocks.of(count & ~(two_copies_flag | xxh64_flag)),
    region_blocks: try RegionBlocks.of(block.load_le32(16)),
    shared_log_blocks: try SharedLogBlocks.of(block.load_le32(20)),
    log_copies: if (count & two_copies_flag) != 0 { 2 } else { 1 },
    file_checksum: if (count & xxh64_flag) != 0 { :xxh64 } else { :crc32c },
  }

  start = try Size.of(block.load_le64(24))
  end = try Size.of(block.load_le64(32))
  if start > end { return none }
  tail = block[header_size..header_size + end % layout.payload()]
  last = Link.load(block[40..]) catch _ { return none }
  Root { layout, start, end, last, tail }
}
