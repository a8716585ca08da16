// Lemmas for ../records.stet.

part of records

proof fn replays_in_turn(blocks: [Bool], first: [u8], second: [u8]) {
  decreases first.size
  claim if replayed(blocks, first) is some(between) {
    replayed(blocks, first + second) == replayed(between, second)
  }

  if first.size > 0 and replayed(blocks, first) is not none {
    wire.number_ignores(after_number(first), second)
    start = first_number(first) / 2
    end = start + first_number(after_number(first))
    use = if first_number(first) % 2 == 1 { Use.free } else { Use.used }
    replays_in_turn(marked(blocks, start, end, use), after_number(after_number(first)), second)
  }
}

spec fn free_after(blocks: [Bool], end: Int) -> [Bool] { marked(blocks, end, blocks.size, :free) }

proof fn one_more_run(blocks: [Bool], records: [u8], done: Int, run: Extent) {
  require blocks.size <= 1 << 30, meaning(blocks.size, records) == free_after(blocks, done)
  require have_use(blocks, done, run.start, true), have_use(blocks, run.start, run.end(), false)
  require run.length > 0, run.start == 0 or run.start > done
  claim meaning(blocks.size, records + record_of(run, :used)) == free_after(blocks, run.end())
  claim record_of(run, :used).size <= condensed_bytes_per_block * (run.end() - done)

  record_marks(blocks.size, records, run, :used)
  number_size(2 * run.start)
}

proof fn number_size(number: Int) {
  require 0 <= number <= 1 << 31
  claim leb128.encoding(number).size <= if number < 128 { 1 } else { 5 }
}
