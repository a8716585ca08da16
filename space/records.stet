// The records of a region's log, and what they mean.
//
// The log starts from a region that's all free. Each record is an extent that was allocated or
// freed, written as its start times two, plus one if it was freed, and then its length.

part proofs/records

import leb128
import ../disk/extent { Extent }
import ../disk/wire { Reader, after_number, first_number, starts_with_number }
import ../problem { Problem }
import ./bitmap { Bitmap, are_runs, end_before, have_use }
import ./model { Use, all_free, can_mark, marked }

// Two varints of up to 31 bits.
pub const max_record_size = 10

// In a condensed log, a record of at most six bytes stands for every other block at worst.
pub const condensed_bytes_per_block = 3

pub spec fn record_of(extent: Extent, use: Use) -> [u8] {
  leb128.encoding(2 * extent.start + Int(use == :free)) + leb128.encoding(extent.length)
}

// Which blocks are free after these records. It's none if one is cut short, allocates a block
// that's in use, frees one that's free, or is outside the region.
pub spec fn replayed(blocks: [Bool], records: [u8]) -> [Bool]? {
  decreases records.size
  claim if result is some(after) { after.size == blocks.size }

  if records.size == 0 { return blocks }
  if not starts_with_number(records) or not starts_with_number(after_number(records)) {
    return none
  }

  start = first_number(records) / 2
  end = start + first_number(after_number(records))
  use: Use = if first_number(records) % 2 == 1 { :free } else { :used }
  if not can_mark(blocks, start, end, use) { return none }
  replayed(marked(blocks, start, end, use), after_number(after_number(records)))
}

pub spec fn meaning(size: Size, log: [u8]) -> [Bool]? { replayed(all_free(size), log) }

// Whether a log can go on to record this change.
pub spec fn can_record(size: Size, log: [u8], extent: Extent, use: Use) -> Bool {
  meaning(size, log) is some(blocks) and can_mark(blocks, extent.start, extent.end(), use)
}

pub fn put_record(edit out: List<u8>, extent: Extent, use: Use) {
  claim out == old out + record_of(extent, use)

  wire.put(edit out, 2 * extent.start + Int(use == :free))
  wire.put(edit out, extent.length)
}

pub fn replay_records(records: [u8], blocks: Size) -> Bitmap {
  claim fails == (meaning(blocks, records) is none)
  claim if succeeds {
    result.size == blocks and meaning(blocks, records) == result.blocks()
  }

  var free = Bitmap.all_free(blocks), reader = Reader.new(records)
  while not reader.is_done() {
    invariant free.size == blocks
      and replayed(free.blocks(), reader.rest()) == meaning(blocks, records)

    head = reader.number()
    extent = Extent { start: head / 2, length: reader.number() }
    if not free.mark(extent, if head % 2 == 1 { :free } else { :used }) { fail Problem.damaged }
  }

  free
}

// Returns a log that leaves just these blocks free, with a record for each run of the others.
pub fn condensed(free: Bitmap) -> List<u8> {
  require free.size <= 1 << 30
  claim meaning(free.size, result) == free.blocks()
  claim result.size <= condensed_bytes_per_block * free.size

  runs = free.runs(:used)
  var records = List<u8>()
  for index, run in runs {
    invariant records.size <= condensed_bytes_per_block * end_before(runs, index)

    proof one_more_run(free.blocks(), records, end_before(runs, index), run)
    put_record(edit records, run, :used)
  }

  records
}

// A record changes its extent's blocks, and no others.
pub proof fn record_marks(size: Size, log: [u8], extent: Extent, use: Use) {
  require size <= 1 << 30
  claim if meaning(size, log) is some(before)
      and can_mark(before, extent.start, extent.end(), use) {
    meaning(size, log + record_of(extent, use)) == marked(before, extent.start, extent.end(), use)
  }

  if meaning(size, log) is some(before) and can_mark(before, extent.start, extent.end(), use) {
    replays_in_turn(all_free(size), log, record_of(extent, use))
  }
}

// So a condensed log goes on meaning the same, whatever is appended to it.
pub proof fn same_after_appending(size: Size, log: [u8], other: [u8], later: [u8]) {
  require meaning(size, log) is not none, meaning(size, other) == meaning(size, log)
  claim meaning(size, other + later) == meaning(size, log + later)

  replays_in_turn(all_free(size), log, later)
}
