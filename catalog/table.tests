import random
import ./key { Sample }

fn items_of(table: Table, key: Key) -> List<Position> {
  var items = List<Position>()
  while table.find(key, key.hash(), items.last()) is some(item) { items.push(item) }
  items
}

fn add(edit table: Table, key: Key, value: [u8]) {
  table.add(key, key.hash(), value.size, (edit out) => out.extend(value))
}

test "a table agrees with a Map, even when a key has many values" (seed: u32) {
  var rng = random.new(seed), table = Table.with_room_for(rng.below(100))
  var plain = Map<Text, List<List<u8>>>()
  (names, removing) = (8 << rng.below(7), rng.float())
  for _ in 0..600 {
    number = rng.below(names)
    name = "{number}".pad_start(number * 7 % 120, '-')
    key = Sample.of("").key_for(name)
    edit values = plain.get_or_insert(name, [])
    items = items_of(table, key)
    expect items.map(item => table.value(item, key).list()).sorted() == values.sorted()

    if rng.chance(removing) and rng.choice(items) is some(item) {
      values.remove(values.find(table.value(item, key).list()) else panic("it was just compared"))
      table.remove(item)
    } else {
      value = rng.bytes(rng.below(largest_item - key.size()))
      add(edit table, key, value)
      values.push(value)
    }
  }
}

test "replacing an item again and again takes no more slots, and only so many pages" {
  var table = Table.with_room_for(0)
  sample = Sample.of("")
  for number in 0..2000 { add(edit table, sample.key_for("{number}"), "some details") }

  key = sample.key_for("7")
  for _ in 0..50_000 {
    table.remove(table.find(key, key.hash()) else panic("it was added"))
    add(edit table, key, "some details")
    expect table.slots.touched == 2000 and table.pages.size <= 17
  }
}

test "a table of any size finds each of its items" {
  var table = Table.with_room_for(0)
  sample = Sample.of("")
  for number in 0..30_000 {
    add(edit table, sample.key_for("{number}"), "{number}".repeat(20))
  }

  expect table.slots.width == 5
  for number in 0..30_000 {
    name = "{number}"
    key = sample.key_for(name)
    expect items_of(table, key).map(item => table.value(item, key)) == [name.repeat(20).bytes]
  }
}
