import random
import ./key { Sample }

fn items_of(table: Table, key: Key, hash: u64) -> List<Position> {
  var items = List<Position>(), from: Size = 0
  while table.find(key, hash, from) is some(item) {
    items.push(item)
    from = item + 1
  }

  items
}

test "a table agrees with a Map, even when a key has more values than a bucket holds" (seed: u32) {
  var rng = random.new(seed), table = Table.with_room_for(rng.below(2000))
  var plain = Map<Text, List<List<u8>>>()
  names = 1 << rng.below(9)
  for _ in 0..300 {
    number = rng.below(names)
    name = "{number}".pad_start(number % 60, '-')
    key = Sample.of("").key_for(name)
    edit values = plain.get_or_insert(name, [])
    items = items_of(table, key, key.hash())
    expect items.map(item => table.value(item, key).list()).sorted() == values.sorted()

    if rng.chance(0.3) and rng.choice(items) is some(item) {
      values.remove(values.find(table.value(item, key).list()) else panic("it was just compared"))
      table.remove(item, key.hash())
    } else {
      value = rng.bytes(rng.between(1, largest_item - item_size(key, 0)))
      table.add(key, key.hash(), value)
      values.push(value)
    }
  }
}

test "replacing an item again and again doesn't grow the table, or lengthen its search" {
  var table = Table.with_room_for(0)
  sample = Sample.of("")
  for number in 0..2000 {
    name = "{number}"
    key = sample.key_for(name)
    table.add(key, key.hash(), "some details")
  }

  key = sample.key_for("7")
  for _ in 0..10_000 {
    item = table.find(key, key.hash()) else panic("it was added")
    expect item < table.home(key.hash()) + 4 * bucket_size
    table.remove(item, key.hash())
    table.add(key, key.hash(), "some details")
  }

  expect table.bytes.size < 2 * table.live
}
