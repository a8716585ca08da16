import random
import ../device { Device }
import ../disk/extent { Extent }
import ../disk/fixtures { small, small_disk }

with Device = small_disk()

fn flush(edit shelf: Shelf, edit next: Size) {
  before = shelf.log.blocks(small)
  plan = shelf.plan_flush(small, 100)
  targets = List.filled_by(plan.blocks_needed(small), i => Size(next + i))
  shelf.flush(small, plan, targets)
  next += targets.size
  if plan.is_condensing { expect shelf.log.blocks(small) < before }
}

fn entry_for(name: Str, size: Size = 1) -> Entry {
  Entry { name, size, checksum: 5, extents: [Extent { start: size, length: 2 }] }
}

test "a shelf agrees with a Map" (seed: u32) {
  var rng = random.new(seed), shelf = Shelf.empty(), plain = Map<Text, Entry>(), next: Size = 0
  for step in 0..120 {
    // Some names are empty, and some span several blocks.
    name = "é".repeat(rng.below(15).pow(2))
    found = shelf.find(small, name)
    expect found?.entry == plain.get(name)
    if found is some(file) {
      shelf.remove(file)
      _ = plain.swap_remove(name)
    } else {
      shelf.add(entry_for(name, step).encode())
      plain[name] = entry_for(name, step)
    }

    if rng.chance(0.2) { flush(edit shelf, edit next) }

    if rng.chance(0.05) { shelf = Shelf.new(shelf.log, shelf.totals) }
    expect shelf.totals.files == plain.size
  }

  expect Map.of(shelf.entries(small), entry => (entry.name, entry)) == plain
}

test "names whose hashes have the same tag are told apart" {
  var seen = Map<u64, Text>()
  for number in 0..100_000 {
    name = "photo-{number}"
    twin = seen.get_or_insert((hash_of(name) <<% 1) >> 41, name)
    if twin == name { continue }

    var shelf = Shelf.empty()
    shelf.add(entry_for(twin).encode())
    expect shelf.find(small, name) is none
    shelf.add(entry_for(name).encode())
    expect shelf.find(small, name)?.entry == entry_for(name)
    return
  }

  panic("no two names had the same tag")
}
