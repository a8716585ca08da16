import random
import ./key { Sample }

fn items_of(table: Table, key: Key) -> List<Position> {
  var items = List<Position>()
  while table.find(key, key.hash(), items.last()) is some(item) { items.push(item) }
  items
}

fn add(edit table: Table, key: Key, value: [u8]) {
  table.add(key, key.hash(), value.size, (edit out) => out.copy_from(value))
}

test "a table agrees with a Map, even when a key has many values" (seed: u32) {
  var rng = random.new(seed), table = Table.with_room_for(rng.below(100))
  var plain = Map<Text, List<List<u8>>>()
  (names, removing) = (8 << rng.below(7), rng.float())
  for _ in 0..600 {
    number = rng.below(names)
    name = "{number}".pad_start(number * 7 % 120, '-')
    key = Sample.of("").key_for(name)
    edit values = plain.get_or_insert(name, [])
    items = items_of(table, key)
    expect items.map(item => table.value(item, key).list()).sorted() == values.sorted()

    if rng.chance(removing) and rng.choice(items) is some(item) {
      values.remove(values.find(table.value(item, key).list()) else panic("it was just compared"))
      table.remove(item)
    } else {
      value = rng.bytes(rng.below(largest_item - key.size()))
      add(edit table, key, value)
      values.push(value)
    }
  }
}

test "replacing an item again and again leaves the table no larger than its items need" {
  var table = Table.with_room_for(0)
  sample = Sample.of("")
  for number in 0..2000 { add(edit table, sample.key_for("{number}"), "some details") }

  (key, homes) = (sample.key_for("7"), Table.with_room_for(2000).homes)
  value = each("some details", "details that are too long for a cell")
  for _ in 0..10_000 {
    table.remove(table.find(key, key.hash()) else panic("it was added"))
    add(edit table, key, value)
    expect table.homes <= homes and table.spilled.size < table.cells.size / 4
  }
}

test "a table's cells come to suit its items, and it finds each of them" {
  var table = Table.with_room_for(each(0, 3000))
  sample = Sample.of("")
  value = List.filled(each(0, 20, 100), u8(5))
  for number in 1000..6000 { add(edit table, sample.key_for("{number}"), value) }
  expect table.width == max(9, 8 + value.size) and table.spilled.is_empty()
  for number in 1000..6000 {
    name = "{number}"
    key = sample.key_for(name)
    expect items_of(table, key).map(item => table.value(item, key)) == [value[..]]
  }
}

test "items that hash to the last slot get more slots after it" {
  var table = Table.with_room_for(100)
  key = Sample.of("").key_for("a")
  for number in 0..100 {
    table.add(key, u64.max_value(), 1, (edit value) => value[0] = u8(number))
  }

  var item: Position? = none
  for number in 0..100 {
    item = table.find(key, u64.max_value(), item)
    expect table.value(item else panic("it was added"), key) == [u8(number)]
  }

  expect table.find(key, u64.max_value(), item) is none
}
