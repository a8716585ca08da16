// Why a shelf's condensed log has the files that its old one had.

part of records

spec fn bits_of(words: [u64], size: Int) -> [Bool] {
  opaque

  require size >= 0
  claim result.size == size and every at in 0..size { result[at] == bit_at(words, at) }

  range_list(0, size).map(at => bit_at(words, at))
}

proof fn sets_bit(words: [u64], size: Int, at: Int) {
  require 0 <= at < size <= 64 * words.size

  spec after = words.with_item_at(at / 64, words[at / 64] | (u64(1) << (at % 64)))
  claim every other in 0..64 * words.size {
    bit_at(after, other) == (bit_at(words, other) or other == at)
  }

  claim bits_of(after, size) == bits_of(words, size).with_item_at(at, true)
}

proof fn clears_bit(words: [u64], size: Int, at: Int) {
  require 0 <= at < 64 * words.size, size >= 0

  spec after = words.with_item_at(at / 64, words[at / 64] ^ (u64(1) << (at % 64)))
  claim ((words[at / 64] & (u64(1) << (at % 64))) != 0) == bit_at(words, at)
  claim every other in 0..64 * words.size {
    bit_at(after, other) == (bit_at(words, other) != (other == at))
  }

  claim if at < size and bit_at(words, at) {
    bits_of(after, size) == bits_of(words, size).with_item_at(at, false)
  }
}

spec fn additions(entries: List<List<u8>>) -> [u8] { entries.flat_map(entry => addition(entry)) }

proof fn skips_dead(log: [u8], live: [Bool], from: Int, to: Int) {
  require live.size == log.size, 0 <= from <= to <= log.size, every at in from..to { not live[at] }
  decreases to
  claim entries_before(log, live, to) == entries_before(log, live, from)

  if from < to { skips_dead(log, live, from, to - 1) }
}

proof fn additions_read_back(entries: List<List<u8>>) {
  require additions(entries).size <= 1 << 48
  claim meaning(additions(entries)) == entries

  rest_reads_back(additions(entries), 0, none_live(additions(entries).size), entries)
}

proof fn rest_reads_back(log: [u8], at: Int, live: [Bool], entries: List<List<u8>>) {
  require log.size <= 1 << 48,
    0 <= at <= log.size,
    live.size == log.size,
    log[at..] == additions(entries)
  require every later in at..log.size { not live[later] }
  decreases entries.size
  claim replayed(log, at, live) is some(after)
    and entries_before(log, after, log.size) == entries_before(log, live, at) + entries

  if entries.size > 0 {
    entry = entries[0]
    next = at + addition(entry).size
    marked = live.with_item_at(at, true)
    prove entries == [entry] + entries[1..]
    skips_dead(log, marked, at + 1, next)
    rest_reads_back(log, next, marked, entries[1..])
  }
}
