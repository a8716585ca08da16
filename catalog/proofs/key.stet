// What the operations on words in ../key.stet mean for their bytes.

part of key

proof fn loaded_backward(bytes: [u8], at: Int) {
  require 0 <= at, at + 8 <= bytes.size
  claim every k in 0..8 { byte_of(bytes.load_be64(at), k) == bytes[at + 7 - k] }

  loaded_word_has_bytes(bytes, at)
  swapped_bytes(bytes.load_le64(at))
}

proof fn swapped_bytes(word: u64) {
  claim every k in 0..8 { byte_of(word.swap_bytes(), k) == byte_of(word, 7 - k) } by bits
}

proof fn edges_are_loaded(bytes: [u8], start: Int, end: Int) {
  require 0 <= start, start + 16 <= bytes.size, 16 <= end <= bytes.size
  claim every k in 0..16 {
    byte_in([bytes.load_le64(start), bytes.load_le64(start + 8)], k) == bytes[start + k]
  }

  claim every k in 0..16 {
    byte_in([bytes.load_be64(end - 8), bytes.load_be64(end - 16)], k) == bytes[end - 1 - k]
  }

  loaded_word_has_bytes(bytes, start)
  loaded_word_has_bytes(bytes, start + 8)
  loaded_backward(bytes, end - 8)
  loaded_backward(bytes, end - 16)
}

proof fn low_bytes_alike(a: u64, b: u64) {
  claim every k in 0..8 {
    if k < (a ^ b).trailing_zeros() / 8 { byte_of(a, k) == byte_of(b, k) }
  } by bits
}

proof fn same_bytes(a: u64, b: u64) {
  claim (a == b) == every k in 0..8 { byte_of(a, k) == byte_of(b, k) } by bits
}

proof fn hashed_head(hash: u64) { claim ((hash <<% 8) | hashed) & 255 == hashed by bits }

proof fn exact_head(middle: u64, front: Int, back: Int, size: Int, head: u64) {
  require 0 <= front <= 15, 0 <= back <= 15, 0 <= size <= 100
  require head == (middle <<% 16) | u64((front << 12) | (back << 8) | size)
  claim head & 255 == size
    and byte_of(head, 0) == size
    and byte_of(head, 1) == 16 * front + back by bits
  claim every k in 2..8 { byte_of(head, k) == byte_of(middle, k - 2) } by bits
}

proof fn masked_head(head: u64) {
  claim head & head_mask(head) & 255 == head & 255 and byte_of(head, 0) == head & 255 by bits
  claim every k in 0..8 {
    byte_of(head & head_mask(head), k) == if k < size_of(head) { byte_of(head, k) } else { 0 }
  } by bits
}

proof fn same_masked(word: u64, head: u64) {
  claim byte_of(head, 0) == head & 255 by bits
  claim ((word & head_mask(head)) == head) == every k in 0..8 {
    byte_of(head, k) == if k < size_of(head) { byte_of(word, k) } else { 0 }
  } by bits
}

proof fn spells_one_name(sample: Sample, key: Key, name: [u8], other: [u8]) {
  require sample.spells(key, name), sample.spells(key, other)
  claim name == other

  front = Int(key.byte(1)) / 16
  prove every at in front..front + key.byte(0) {
    name[at] == key.byte(2 + (at - front)) and other[at] == name[at]
  }

  prove every at in front + key.byte(0)..name.size {
    name[at] == byte_in(sample.back, name.size - 1 - at) and other[at] == name[at]
  }
}
