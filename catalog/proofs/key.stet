// What the operations on words in ../key.stet mean for their bytes.

part of key

proof fn low_bytes_alike(a: u64, b: u64) {
  claim every k in 0..8 {
    if k < (a ^ b).trailing_zeros() / 8 { byte_of(a, k) == byte_of(b, k) }
  } by bits
}

proof fn exact_head(middle: u64, front: Int, back: Int, size: Int, head: u64) {
  require 0 <= front <= 15, 0 <= back <= 15, 0 <= size <= 100
  require head == (middle <<% 16) | u64((front << 12) | (back << 8) | size)
  claim head & 255 == size
    and byte_of(head, 0) == size
    and byte_of(head, 1) == 16 * front + back by bits
  claim every k in 2..8 { byte_of(head, k) == byte_of(middle, k - 2) } by bits
}

proof fn masked_head(head: u64) {
  claim head & head_mask(head) & 255 == head & 255 and byte_of(head, 0) == head & 255 by bits
  claim every k in 0..8 {
    byte_of(head & head_mask(head), k) == if k < size_of(head) { byte_of(head, k) } else { 0 }
  } by bits
}

proof fn same_masked(word: u64, head: u64) {
  claim byte_of(head, 0) == head & 255 by bits
  claim ((word & head_mask(head)) == head) == every k in 0..8 {
    byte_of(head, k) == if k < size_of(head) { byte_of(word, k) } else { 0 }
  } by bits
}
