// A name as a shelf keeps it in memory. Names tend to start and end alike, with a folder and an
// extension, so a key leaves out what its name shares with a sample name.

part proofs/key

import xxh

// This many bytes can be left out at each end, so that both counts fit in one byte.
const most_shared = 15

// A key keeps this many bytes of a name at most. Any longer name gets a key that's only a hash.
const longest_middle = 100

// A key's first byte is the size of its middle, or else this.
const hashed = 255

// The first and the last 16 bytes of a name, each starting from the name's edge.
pub type Sample { front: [u64; 2], back: [u64; 2] }

// Byte k of some words, counting from the lowest.
spec fn byte_in(words: [u64; 2], k: Int) -> u8 {
  require 0 <= k < 16

  byte_of(words[k / 8], k % 8)
}

pub fn Sample.of(name: [u8]) -> Sample {
  claim every k in 0..min(name.size, 16) {
    byte_in(result.front, k) == name[k] and byte_in(result.back, k) == name[name.size - 1 - k]
  }

  if name.size >= 16 {
    return Sample {
      front: [name.load_le64(0), name.load_le64(8)],
      back: [name.load_be64(name.size - 8), name.load_be64(name.size - 16)],
    }
  }

  var padded = [u8(0); 48]
  padded[16..16 + name.size].copy_from(name)
  Sample {
    front: [padded.load_le64(16), padded.load_le64(24)],
    back: [padded.load_be64(name.size + 8), padded.load_be64(name.size)],
  }
}

// As bytes, a key is the size of its middle, the two counts, and then the middle. `head` is the
// first eight of those, padded with zeros, and `rest` is any others.
pub data Key { head: u64, rest: [u8] }

pub spec fn Key.byte(self, k: Int) -> u8 {
  if 0 <= k < 8 { byte_of(@head, k) } else { @rest.get(k - 8) else 0 }
}

pub spec fn Key.is_well_formed(self) -> Bool {
  @rest.size == max(@size() - 8, 0) and every k in 0..8 { k < @size() or @byte(k) == 0 }
}

pub spec fn Key.begins(self, bytes: [u8]) -> Bool {
  @size() <= bytes.size and every k in 0..@size() { bytes[k] == @byte(k) }
}

pub spec fn starts_with_key(bytes: [u8]) -> Bool {
  bytes.size > 0 and size_of(bytes[0]) <= bytes.size
}

// Whether a name is the sample's front, a key's middle, and then the sample's back.
pub spec fn Sample.spells(self, key: Key, name: [u8]) -> Bool {
  middle = Int(key.byte(0))
  front = Int(key.byte(1)) / 16
  back = Int(key.byte(1)) % 16
  name.size == front + middle + back
    and (every k in 0..front { name[k] == byte_in(@front, k) })
    and (every k in 0..middle { name[front + k] == key.byte(2 + k) })
    and (every k in 0..back { name[name.size - 1 - k] == byte_in(@back, k) })
}

// A lookup trusts an exact key without reading the name, so no other name may have it.
pub proof fn only_one_name_has_key(sample: Sample, name: [u8], other: [u8]) {
  claim if sample.key_for(name).is_exact() and sample.key_for(other) == sample.key_for(name) {
    other == name
  }
}

pub inline fn Sample.key_for(self, name: [u8]) -> Key {
  claim result.is_well_formed()
  claim if result.is_exact() { @spells(result, name) }
  claim result.is_exact() or name.size > longest_middle

  edges = Sample.of(name)
  front = min(bytes_alike(@front, edges.front), name.size)
  back = min(bytes_alike(@back, edges.back), name.size - front)
  middle = name[front..name.size - back]
  if middle.size > longest_middle {
    return Key { head: (xxh.xxh64(name) <<% 8) | hashed, rest: [] }
  }

  head = (name[front..].load_le64_padded() <<% 16) | u64((front << 12) | (back << 8) | middle.size)
  proof exact_head(name[front..].load_le64_padded(), front, back, middle.size, head)
  proof masked_head(head)
  Key { head: head & head_mask(head), rest: middle[min(middle.size, 6)..] }
}

inline fn bytes_alike(a: [u64; 2], b: [u64; 2]) -> Size {
  claim result <= most_shared and every k in 0..result { byte_in(a, k) == byte_in(b, k) }

  proof low_bytes_alike(a[0], b[0])
  proof low_bytes_alike(a[1], b[1])
  (near, far) = ((a[0] ^ b[0]).trailing_zeros(), (a[1] ^ b[1]).trailing_zeros())
  min((near + near / 64 * far) / 8, most_shared)
}

// Whether only one name can have this key.
pub fn Key.is_exact(self) -> Bool { (@head & 255) != hashed }

pub fn Key.size(self) -> Size { size_of(@head) }

fn size_of(head: u64) -> Size {
  if (head & 255) == hashed { 8 } else { 2 + Size(head & 255) }
}

// The bits of a head that its key uses.
fn head_mask(head: u64) -> u64 { u64.max_value() >> (64 - 8 * min(size_of(head), 8)) }

pub inline fn Key.hash(self) -> u64 {
  tail = if @rest.size <= 8 { @rest.load_le64_padded() } else { xxh.xxh64(@rest) }
  mix(mix(@head) ^ tail)
}

fn mix(word: u64) -> u64 {
  odd: u64 = 0x9e37_79b9_7f4a_7c15
  word.mul_high(odd) ^ (word *% odd)
}

// Writes the key at the start of `out`, and may write over the rest of its first eight bytes.
pub inline fn Key.store(self, edit out: [u8]) {
  claim if @is_well_formed() { @begins(out) }

  out.store_le64(0, @head)
  for at, byte in @rest { out[8 + at] = byte }
}

// Returns the key that some bytes start with.
pub inline fn Key.load(bytes: [u8]) -> Key {
  proved require starts_with_key(bytes)
  claim result.is_well_formed() and result.begins(bytes)
  claim never panics

  head = bytes.load_le64_padded()
  proof masked_head(head)
  size = size_of(head)
  Key { head: head & head_mask(head), rest: bytes[min(size, 8)..size] }
}

// Whether some bytes start with this key, given that they start with a key.
pub inline fn Key.is_at(self, bytes: [u8]) -> Bool {
  claim if @is_well_formed() and starts_with_key(bytes) { result == @begins(bytes) }

  proof same_masked(bytes.load_le64_padded(), @head)
  (bytes.load_le64_padded() & head_mask(@head)) == @head
    and (@rest.is_empty() or bytes[8..8 + @rest.size] == @rest)
}

pub proof fn one_key_begins(bytes: [u8], key: Key, other: Key) {
  require key.is_well_formed(), key.begins(bytes), other.is_well_formed(), other.begins(bytes)
  claim key == other

  prove key.byte(0) == bytes[0] and other.byte(0) == bytes[0]
  prove every k in 0..8 { key.byte(k) == other.byte(k) }
}
