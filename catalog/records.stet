// The records of a shelf's log, and what they mean.
//
// A record that adds a file is its entry's size times two, and then the entry. One that removes a
// file is the offset of the record that added it times two, plus one.

part proofs/records

import leb128
import ../disk/bit_rows { bit_at, finds_first_match }
import ../disk/wire { Reader, after_number, first_number, starts_with_number }
import ../problem { Problem }

pub spec fn addition(entry: [u8]) -> [u8] { leb128.encoding(2 * entry.size) + entry }

// Replays a log from `at` on. `live` has a Bool for each of its bytes, which is true where the
// record of a file that's still there starts. It's none if a record is cut short, or removes no
// file.
spec fn replayed(log: [u8], at: Int, live: [Bool]) -> [Bool]? {
  require 0 <= at <= log.size, live.size == log.size
  decreases log.size - at
  claim if result is some(after) { after.size == live.size }

  if at == log.size { return live }
  if not starts_with_number(log[at..]) { return none }

  number = first_number(log[at..]) / 2
  next = log.size - after_number(log[at..]).size
  if first_number(log[at..]) % 2 == 0 {
    if next + number > log.size { return none }
    replayed(log, next + number, live.with_item_at(at, true))
  } else {
    if number >= live.size or not live[number] { return none }
    replayed(log, next, live.with_item_at(number, false))
  }
}

spec fn entry_in(log: [u8], at: Int) -> [u8] {
  require 0 <= at <= log.size

  rest = after_number(log[at..])
  rest[..min(first_number(log[at..]) / 2, rest.size)]
}

// The entries of the live records that start before `end`, in order.
spec fn entries_before(log: [u8], live: [Bool], end: Int) -> List<List<u8>> {
  require end <= log.size, live.size == log.size
  decreases end

  if end <= 0 { return [] }
  if live[end - 1] {
    entries_before(log, live, end - 1) + [entry_in(log, end - 1)]
  } else {
    entries_before(log, live, end - 1)
  }
}

spec fn none_live(size: Int) -> [Bool] {
  opaque

  require size >= 0
  claim result.size == size and every at in 0..size { not result[at] }

  range_list(0, size).map(_ => false)
}

// The entries of the files that a log leaves on its shelf, in the order that they were added.
pub spec fn meaning(log: [u8]) -> List<List<u8>>? {
  live = try replayed(log, 0, none_live(log.size))
  entries_before(log, live, log.size)
}

pub fn put_entry(edit out: List<u8>, entry: [u8]) {
  claim out == old out + addition(entry)

  wire.put(edit out, 2 * entry.size)
  out.extend(entry)
}

pub fn put_removal(edit out: List<u8>, offset: Size) { wire.put(edit out, 2 * offset + 1) }

pub fn record_size(name_size: Size, details_size: Size) -> Size {
  entry_size = wire.size_of(name_size) + name_size + details_size
  wire.size_of(2 * entry_size) + entry_size
}

// A shelf's log, with a bit set for the first byte of each record whose file hasn't been removed.
pub type LiveRecords { log: [u8], starts: List<u64>, pub readonly count: Size }
  claim @starts.size == (@log.size + 63) / 64
  claim every at in @log.size..64 * @starts.size { not bit_at(@starts, at) }

pub spec fn LiveRecords.entries(self) -> List<List<u8>> {
  entries_before(@log, bits_of(@starts, @log.size), @log.size)
}

pub fn live_records(log: [u8]) -> LiveRecords {
  claim fails == (meaning(log) is none)
  claim if succeeds { meaning(log) == result.entries() }

  var starts = List.filled(log.size.ceil_div(64), u64(0)), count: Size = 0, reader = Reader.new(log)
  while not reader.is_done() {
    invariant every at in log.size..64 * starts.size { not bit_at(starts, at) }
    invariant replayed(log, reader.at, bits_of(starts, log.size))
      == replayed(log, 0, none_live(log.size))

    offset = reader.at
    head = reader.number()
    if head % 2 == 0 {
      _ = reader.bytes(head / 2)
      proof sets_bit(starts, log.size, offset)
      starts[offset / 64] |= u64(1) << (offset % 64)
      count += 1
    } else {
      proof if head / 2 < 64 * starts.size { clears_bit(starts, log.size, head / 2) }
      edit word = starts.get(head / 2 / 64) else fail Problem.damaged
      bit = u64(1) << (head / 2 % 64)
      if (word & bit) == 0 { fail Problem.damaged }
      word ^= bit
      count -= 1
    }
  }

  LiveRecords { log, starts, count }
}

// Calls `visit` with each record's offset and entry, in order.
pub fn LiveRecords.each(self, visit: fn(Size, [u8]) fails Problem) {
  var offset = @next_start(0)
  while offset < @log.size {
    visit(offset, @entry_at(offset))
    offset = @next_start(offset + 1)
  }
}

// Returns a log that adds just the files that are left. It's expected to have `size` bytes.
pub fn LiveRecords.condensed(self, size: Size) -> List<u8> {
  claim if succeeds { meaning(result) == @entries() }

  spec live = bits_of(@starts, @log.size)
  var records = List<u8>(), offset = @next_start(0)
  records.reserve(min(size, @log.size))
  proof skips_dead(@log, live, 0, offset)
  while offset < @log.size {
    invariant offset <= @log.size and (offset == @log.size or live[offset])
    invariant records == additions(entries_before(@log, live, offset))

    put_entry(edit records, @entry_at(offset))
    next = @next_start(offset + 1)
    proof skips_dead(@log, live, offset + 1, next)
    offset = next
  }

  proof additions_read_back(@entries())
  records
}

// Returns where the first live record from `from` on starts, or the log's size if there's none.
inline fn LiveRecords.next_start(self, from: Size) -> Size {
  proved require from <= @log.size
  claim from <= result <= @log.size and (result == @log.size or bit_at(@starts, result))
  claim every at in from..result { not bit_at(@starts, at) }

  var at = from
  while at < @log.size {
    invariant from <= at and every other in from..at { not bit_at(@starts, other) }

    rest = @starts[at / 64] >> (at % 64)
    proof finds_first_match(@starts, at, true, rest)
    if rest != 0 { return at + rest.trailing_zeros() }
    at += 64 - at % 64
  }

  @log.size
}

inline fn LiveRecords.entry_at(self, offset: Size) -> [u8] {
  claim if succeeds { result == entry_in(@log, offset) }

  var reader = Reader.new(@log[offset..])
  size = reader.number() / 2
  reader.bytes(size)
}
