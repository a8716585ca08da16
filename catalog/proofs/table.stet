// Why ../table.stet finds each item that it was given, and loses none as it grows.

part of table

// The item in a slot's cell, or where the cell says that it's spilled.
spec fn item_in(cells: [u8], spilled: [u8], width: Int, at: Int) -> [u8]? {
  cell = at * width
  if cell < 0 or cell >= cells.size { return none }
  if cells[cell] > 0 { return sized_at(cells, cell) }
  if cell + 8 > cells.size { return none }
  sized_at(spilled, Int(cells.load_le64(cell) >> 8))
}

spec fn sized_at(bytes: [u8], start: Int) -> [u8]? {
  if 0 <= start < bytes.size and start + bytes[start] <= bytes.size {
    bytes[start..start + bytes[start]]
  } else {
    none
  }
}

spec fn is_item(item: [u8]) -> Bool {
  item.size > 0 and item[0] == item.size and starts_with_key(item[1..])
}

spec fn hash_of(item: [u8]) -> u64 {
  opaque

  if is_item(item) { Key.load(item[1..]).hash() } else { 0 }
}

spec fn home_in(homes: Int, hash: u64) -> Int { Int(hash) * homes / (1 << 64) }

spec fn Table.has_shape(self) -> Bool {
  1 <= @homes <= @tags.size - window
    and @cells.size == (@tags.size - window) * @width
    and every at in @tags.size - window..@tags.size { @tags[at] == never_used }
}

// Whether a search that starts at a hash's home gets as far as a slot.
spec fn Table.leads_to(self, hash: u64, at: Int) -> Bool {
  0 <= home_in(@homes, hash) <= at < @tags.size - window
    and every slot in home_in(@homes, hash)..at { @tags[slot] != never_used }
}

spec fn Table.is_reached(self, at: Int) -> Bool {
  is_item(@item_at(at))
    and @leads_to(hash_of(@item_at(at)), at)
    and @tags[at] == tag_of(hash_of(@item_at(at)))
    and @stays_in_cell(at)
}

spec fn Table.stays_in_cell(self, at: Int) -> Bool { (@cells.get(at * @width) else 0) <= @width }

spec fn Table.can_place(self, at: Int, hash: u64) -> Bool {
  @has_shape() and @leads_to(hash, at) and not @is_in_use(at)
}

spec fn Table.copies_before(self, item: [u8], end: Int) -> Int {
  decreases end

  if end <= 0 { return 0 }
  @copies_before(item, end - 1) + Int(@is_in_use(end - 1) and @item_at(end - 1) == item)
}

spec fn Table.has_items_before(self, other: Table, end: Int) -> Bool {
  @is_valid() and every item: List<u8> { @copies_of(item) == other.copies_before(item, end) }
}

proof fn key_is_loaded(item: [u8], sought: Key) {
  require item.size > 0, item[0] == item.size, sought.is_well_formed(), sought.begins(item[1..])
  claim is_item(item) and hash_of(item) == sought.hash()

  key.one_key_begins(item[1..], sought, Key.load(item[1..]))
}

proof fn keys_are_reached(table: Table, sought: Key, hash: u64) {
  require table.is_valid(), sought.is_well_formed(), hash == sought.hash()
  claim every at in 0..table.tags.size {
    if table.is_in_use(at) { is_item(table.item_at(at)) }
  }

  claim every at in 0..table.tags.size {
    if table.has_key_at(at, sought) { table.leads_to(hash, at) and table.tags[at] == tag_of(hash) }
  } by {
    key_is_loaded(table.item_at(at), sought)
  }
}

proof fn candidates_are_enough(
  table: Table,
  sought: Key,
  hash: u64,
  at: Int,
  ends: u64,
  tagged: u64,
) {
  require table.is_valid(), sought.is_well_formed(), hash == sought.hash()
  require 0 <= at, home_in(table.homes, hash) <= at, at + window <= table.tags.size
  require every k in 0..64 {
    has_bit(ends, k) == (k < window and table.tags[at + k] == never_used)
  }

  require every k in 0..64 {
    has_bit(tagged, k) == (k < window and table.tags[at + k] == tag_of(hash))
  }

  spec matches = tagged & (ends ^ (ends -% 1))
  claim every slot in at..at + window {
    if table.has_key_at(slot, sought) { has_bit(matches, slot - at) }
  }

  claim every k in 0..64 {
    if has_bit(matches, k) { k < window and table.is_in_use(at + k) }
  }

  claim ends == 0
    or every slot in at + window..table.tags.size { not table.has_key_at(slot, sought) }

  keys_are_reached(table, sought, hash)
  takes_lowest_bit(ends)
  prove every k in 0..64 {
    has_bit(matches, k) == (has_bit(tagged, k) and k <= ends.trailing_zeros())
  } by bits
}

proof fn cell_is_inside(width: Int, at: Int, slots: Int) {
  require width >= 0, 0 <= at < slots
  claim 0 <= at * width and at * width + width <= slots * width
}

proof fn pointer_reads_back(start: Int) {
  require 0 <= start <= 1 << 48
  claim (u64(start) <<% 8) >> 8 == start and u8.wrap(u64(start) <<% 8) == 0 by bits
}

proof fn same_copies(before: Table, after: Table, changed: Int, item: [u8], end: Int) {
  require after.has_same_items_as(before, changed), not before.is_in_use(changed)
  decreases end
  claim after.copies_before(item, end)
    == before.copies_before(item, end)
      + Int(changed < end and after.is_in_use(changed) and after.item_at(changed) == item)

  if end > 0 { same_copies(before, after, changed, item, end - 1) }
}

proof fn skips_unused(table: Table, from: Int, to: Int) {
  require 0 <= from <= to, every at in from..to { not table.is_in_use(at) }
  decreases to
  claim every item: List<u8> {
    table.copies_before(item, to) == table.copies_before(item, from)
  }

  if from < to { skips_unused(table, from, to - 1) }
}

proof fn growing_is_safe(before: Table, after: Table) {
  require before.is_valid(),
    after.width == before.width,
    after.homes == before.homes,
    after.spilled == before.spilled
  require before.tags.is_prefix_of(after.tags), before.cells.is_prefix_of(after.cells)
  require every at in before.tags.size..after.tags.size { after.tags[at] == never_used }
  require after.cells.size - before.cells.size
    == (after.tags.size - before.tags.size) * before.width
  claim after.is_valid()
    and every item: List<u8> { after.copies_of(item) == before.copies_of(item) }

  prove every at in 0..before.tags.size {
    if before.is_in_use(at) {
      after.item_at(at) == before.item_at(at) and after.is_reached(at)
    }
  }
}

proof fn placing_is_safe(before: Table, after: Table, at: Int, hash: u64) {
  spec cell = at * before.width

  require before.is_valid(),
    before.can_place(at, hash),
    after.width == before.width,
    after.homes == before.homes
  require after.tags == before.tags.with_item_at(at, tag_of(hash))
  require after.cells.size == before.cells.size, before.spilled.is_prefix_of(after.spilled)
  require every k in 0..before.cells.size {
    cell <= k < cell + before.width or after.cells[k] == before.cells[k]
  }

  require is_item(after.item_at(at)), hash_of(after.item_at(at)) == hash, after.stays_in_cell(at)

  claim after.is_valid() and after.is_in_use(at)
  claim every item: List<u8> {
    after.copies_of(item) == before.copies_of(item) + Int(item == after.item_at(at))
  }

  prove every slot in 0..before.tags.size {
    if before.is_in_use(slot) {
      after.item_at(slot) == before.item_at(slot) and after.is_reached(slot)
    }
  }

  prove every item: List<u8> {
    after.copies_of(item) == before.copies_of(item) + Int(item == after.item_at(at))
  } by {
    same_copies(before, after, at, item, after.tags.size)
  }
}
