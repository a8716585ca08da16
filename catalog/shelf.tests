import random
import ../device { Device }
import ../disk/extent { Extent }
import ../disk/fixtures { small, small_disk }

with Device = small_disk()

fn flush(edit shelf: Shelf, edit next: Size) {
  before = shelf.log.blocks(small)
  plan = shelf.plan_flush(small, 100)
  targets = List.filled_by(plan.blocks_needed(small), i => Place { first: next + i })
  _ = shelf.flush(small, plan, targets)
  next += targets.size
  if plan.is_condensing { expect shelf.log.blocks(small) < before }
}

fn details_for(size: Size, pieces: Size = 1) -> Details {
  Details { size, checksum: 5, extents: List.filled(pieces, Extent { start: size, length: 2 }) }
}

fn encode(name: Str, details: Details) -> List<u8> {
  var entry = List<u8>()
  wire.put_bytes(edit entry, name)
  details.put(edit entry)
  entry
}

test "a shelf agrees with a Map" (seed: u32) {
  var rng = random.new(seed), shelf = Shelf.empty(), plain = Map<Text, Details>(), next: Size = 0
  for step in 0..120 {
    // Some names are empty, and some span several blocks.
    name = "é".repeat(rng.below(15).pow(2))
    query = shelf.query(small, name, :present)
    found = shelf.find(small, query)
    expect found?.details == plain.get(name)
    if found is some(file) {
      record = shelf.log.read(small).bytes[file.span.offset..][..file.span.size].list()
      var expected = List<u8>()
      put_entry(edit expected, encode(name, file.details))
      expect record == expected
      shelf.remove(file)
      _ = plain.swap_remove(name)
    } else {
      // Some files have too many pieces for the table.
      plain[name] = details_for(step, 1 << rng.below(7))
      shelf.add(query, encode(name, plain[name]))
    }

    if rng.chance(0.2) { flush(edit shelf, edit next) }

    if rng.chance(0.05) { shelf = Shelf.new(shelf.log, shelf.totals) }
    expect shelf.totals.files == plain.size
  }

  expect Map.of(shelf.entries(small), entry => (entry.name, entry.details)) == plain
}

test "long names that have the same key are told apart" {
  var shelf = Shelf.empty()
  _ = shelf.query(small, "sample", :absent)
  (name, twin) = ("a".repeat(200), "b".repeat(200))
  query = shelf.query(small, name, :present)
  twin_query = Query { ..query, name: twin }
  shelf.add(twin_query, encode(twin, details_for(1)))
  expect shelf.find(small, query) is none

  shelf.add(query, encode(name, details_for(2)))
  expect shelf.find(small, query)?.details == details_for(2)
  expect shelf.find(small, twin_query)?.details == details_for(1)
}
