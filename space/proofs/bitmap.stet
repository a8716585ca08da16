// What the operations on a word in ../bitmap.stet mean for its blocks.

part of bitmap

spec fn is_flipped(words: [u64], before: [u64], from: Int, to: Int) -> Bool {
  words.size == before.size and every at in 0..64 * words.size {
    bit_at(words, at) == (bit_at(before, at) != (from <= at < to))
  }
}

spec fn mask_of(first: Int, count: Int) -> u64 {
  require 0 <= first, 1 <= count, first + count <= 64

  (u64.max_value() >> (64 - count)) <<% first
}

spec fn is_in_one_word(words: [u64], at: Int, count: Int) -> Bool {
  0 <= at < 64 * words.size and 1 <= count <= 64 - at % 64
}

proof fn flips_mask(words: [u64], at: Int, count: Int, mask: u64) {
  require is_in_one_word(words, at, count), mask == mask_of(at % 64, count)
  claim is_flipped(words.with_item_at(at / 64, words[at / 64] ^ mask), words, at, at + count)
}

proof fn tests_mask(words: [u64], at: Int, count: Int, mask: u64, is_set: Bool) {
  require is_in_one_word(words, at, count), mask == mask_of(at % 64, count)
  claim ((words[at / 64] & mask) == if is_set { mask } else { 0 })
    == every block in at..at + count { bit_at(words, block) == is_set }

  word = words[at / 64]
  tests_in_word(word, at % 64, count, is_set)
}

proof fn tests_in_word(word: u64, first: Int, count: Int, is_set: Bool) {
  require 0 <= first < 64, 1 <= count <= 64, first + count <= 64
  claim ((word & mask_of(first, count)) == if is_set { mask_of(first, count) } else { 0 })
    == every k in 0..64 {
      if first <= k < first + count { has_bit(word, k) == is_set }
    } by bits
}

proof fn finds_run_before(words: [u64], end: Int) {
  require 0 < end <= 64 * words.size

  spec below = (end - 1) % 64 + 1
  spec count = (~(words[(end - 1) / 64] <<% (64 - below))).leading_zeros()
  claim count <= below and (count == 0) == not bit_at(words, end - 1)
  claim every block in end - count..end { bit_at(words, block) }

  run_before_in_word(words[(end - 1) / 64], below)
}

proof fn run_before_in_word(word: u64, below: Int) {
  require 1 <= below <= 64

  spec count = (~(word <<% (64 - below))).leading_zeros()
  claim count <= below and (count == 0) == not has_bit(word, below - 1) by bits
  claim every k in 0..64 {
    if below - count <= k < below { has_bit(word, k) }
  } by bits
}

spec fn ones_below(word: u64, count: Int) -> Int {
  require 0 <= count <= 64

  if count == 0 { 0 } else { (word & mask_of(0, count)).count_ones() }
}

proof fn one_more_bit(word: u64, count: Int) {
  require 0 <= count < 64
  claim ones_below(word, count + 1) == ones_below(word, count) + Int(has_bit(word, count)) by bits
}

spec fn free_below(bitmap: Bitmap, end: Int) -> Int {
  require end >= 0

  model.count_free(bitmap.blocks()[..min(end, bitmap.size)])
}

proof fn ones_in_word(bitmap: Bitmap, index: Int, count: Int) {
  require 0 <= index < bitmap.words.size, 0 <= count <= 64
  decreases count
  claim free_below(bitmap, 64 * index + count)
    == free_below(bitmap, 64 * index) + ones_below(bitmap.words[index], count)

  if count > 0 {
    ones_in_word(bitmap, index, count - 1)
    one_more_bit(bitmap.words[index], count - 1)
    prove bit_at(bitmap.words, 64 * index + count - 1) == has_bit(bitmap.words[index], count - 1)
  }
}

proof fn ones_are_free_blocks(bitmap: Bitmap, count: Int) {
  require 0 <= count <= bitmap.words.size
  decreases count
  claim bitmap.words[..count].sum(word => word.count_ones()) == free_below(bitmap, 64 * count)

  if count > 0 {
    ones_are_free_blocks(bitmap, count - 1)
    ones_in_word(bitmap, count - 1, 64)
  }
}
