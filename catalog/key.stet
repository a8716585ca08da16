// A name as a shelf keeps it in memory. Names tend to start and end alike, with a folder and an
// extension, so a key leaves out what its name shares with a sample name.

import xxh

// This many bytes can be left out at each end, so that both counts fit in one byte.
const most_shared = 15

// A key keeps this many bytes of a name at most. Any longer name gets a key that's only a hash.
const longest_middle = 100

// A key's first byte is the size of its middle, or else this.
const hashed = 255

// The first and the last 16 bytes of a name, each starting from the name's edge.
pub type Sample { front: [u64; 2], back: [u64; 2] }

pub fn Sample.of(name: [u8]) -> Sample {
  if name.size >= 16 {
    return Sample {
      front: [name.load_le64(0), name.load_le64(8)],
      back: [name.load_be64(name.size - 8), name.load_be64(name.size - 16)],
    }
  }

  var padded = [u8(0); 48]
  padded[16..16 + name.size].copy_from(name)
  Sample {
    front: [padded.load_le64(16), padded.load_le64(24)],
    back: [padded.load_be64(name.size + 8), padded.load_be64(name.size)],
  }
}

// As bytes, a key is the size of its middle, the two counts, and then the middle. `head` is the
// first eight of those, padded with zeros, and `rest` is any others.
pub data Key { head: u64, rest: [u8] }

pub inline fn Sample.key_for(self, name: [u8]) -> Key {
  edges = Sample.of(name)
  front = min(bytes_alike(@front, edges.front), name.size)
  back = min(bytes_alike(@back, edges.back), name.size - front)
  middle = name[front..name.size - back]
  if middle.size > longest_middle {
    return Key { head: (xxh.xxh64(name) <<% 8) | hashed, rest: [] }
  }

  head = (name[front..].load_le64_padded() <<% 16) | u64((front << 12) | (back << 8) | middle.size)
  Key { head: head & head_mask(head), rest: middle[min(middle.size, 6)..] }
}

inline fn bytes_alike(a: [u64; 2], b: [u64; 2]) -> Size {
  (near, far) = ((a[0] ^ b[0]).trailing_zeros(), (a[1] ^ b[1]).trailing_zeros())
  min((near + near / 64 * far) / 8, most_shared)
}

// Whether only one name can have this key.
pub fn Key.is_exact(self) -> Bool { (@head & 255) != hashed }

pub fn Key.size(self) -> Size { size_of(@head) }

fn size_of(head: u64) -> Size {
  if (head & 255) == hashed { 8 } else { 2 + Size(head & 255) }
}

// The bits of a head that its key uses.
fn head_mask(head: u64) -> u64 { u64.max_value() >> (64 - 8 * min(size_of(head), 8)) }

pub inline fn Key.hash(self) -> u64 {
  tail = if @rest.size <= 8 { @rest.load_le64_padded() } else { xxh.xxh64(@rest) }
  mix(mix(@head) ^ tail)
}

fn mix(word: u64) -> u64 {
  odd: u64 = 0x9e37_79b9_7f4a_7c15
  word.mul_high(odd) ^ (word *% odd)
}

// Writes the key at the start of `out`, and may write over the rest of its first eight bytes.
pub inline fn Key.store(self, edit out: [u8]) {
  out.store_le64(0, @head)
  for at, byte in @rest { out[8 + at] = byte }
}

// Returns the key that some bytes start with.
pub inline fn Key.load(bytes: [u8]) -> Key {
  head = bytes.load_le64_padded()
  size = size_of(head)
  Key { head: head & head_mask(head), rest: bytes[min(size, 8)..size] }
}

// Whether some bytes start with this key, given that they start with a key.
pub inline fn Key.is_at(self, bytes: [u8]) -> Bool {
  (bytes.load_le64_padded() & head_mask(@head)) == @head
    and (@rest.is_empty() or bytes[8..8 + @rest.size] == @rest)
}
