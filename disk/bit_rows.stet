// What claims say about a list of words that's used as a row of bits. None of this is compiled.

pub spec fn bit_at(words: [u64], at: Int) -> Bool {
  0 <= at < 64 * words.size and has_bit(words[at / 64], at % 64)
}

pub proof fn finds_first_match(words: [u64], at: Int, is_set: Bool, matches: u64) {
  require 0 <= at < 64 * words.size
  require matches == (if is_set { words[at / 64] } else { ~words[at / 64] }) >> (at % 64)

  spec end = at + if matches == 0 { 64 - at % 64 } else { matches.trailing_zeros() }
  claim every bit in at..end { bit_at(words, bit) != is_set }
  claim matches == 0 or (end < 64 * words.size and bit_at(words, end) == is_set)

  first_match_in_word(words[at / 64], at % 64, is_set, matches)
}

proof fn first_match_in_word(word: u64, first: Int, is_set: Bool, matches: u64) {
  require 0 <= first < 64, matches == (if is_set { word } else { ~word }) >> first

  spec end = first + matches.trailing_zeros()
  claim every k in 0..64 {
    if first <= k < end { has_bit(word, k) != is_set }
  } by bits

  claim matches == 0 or (end < 64 and has_bit(word, end) == is_set) by bits
}

pub proof fn takes_lowest_bit(word: u64) {
  claim every k in 0..64 { k >= word.trailing_zeros() or not has_bit(word, k) } by bits
  claim if word == 0 {
    word.trailing_zeros() == 64
  } else {
    has_bit(word, word.trailing_zeros())
  } by bits

  claim every k in 0..64 {
    has_bit(word & (word -% 1), k) == (has_bit(word, k) and k != word.trailing_zeros())
  } by bits
}
