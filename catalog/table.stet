// A hash table from keys to short values. A key may have several values.
//
// Each slot has a tag of one byte and a cell that holds its item. The tags alone usually show that
// a key is new. A key's hash says about where its cell is too, so a lookup loads both together, and
// waits for memory only once.

import masks
import ./key { Key }

// A tag is one of these, or else comes from the hash of the slot's key.
const never_used: u8 = 0
const vacated: u8 = 1

// This many tags are tested at once. There are that many more after the last slot's, never used.
const window = 16

// An item is its size, in one byte, and then a key and a value.
const largest_item = 127

// Cells are as wide as most items. A longer item is spilled, and its cell is a word that has zero
// in its first byte, and where the item is in the others.
type Width = Int where 9 <= it <= largest_item
const first_width = 32

// A table is rebuilt when this percentage of its slots have been used, and then starts at the
// second.
const fullest = 87
const emptiest = 60

pub type Table {
  tags: List<u8>,
  cells: List<u8>,
  width: Width,
  // How many slots keys hash to. There are a few more after those, and more are added if needed.
  homes: Size,
  spilled: List<u8> = [],
  items: Size = 0,
  // How many more slots can be used for the first time, and how far `spilled` can grow, before the
  // table is rebuilt.
  slots_left: Int,
  spill_limit: Size,
}

// Which slot an item is in. This is only good until the next `add`.
pub type Position = Size

pub fn Table.with_room_for(items: Size, width: Width = first_width) -> Table {
  homes = max(8, (100 * items).ceil_div(emptiest))
  slots = homes + min(homes / 4, 2 * window)
  Table {
    tags: List.filled(slots + window, never_used),
    cells: List.filled(slots * width, u8(0)),
    width,
    homes,
    slots_left: homes * fullest / 100,
    spill_limit: homes * width / 8,
  }
}

pub fn can_hold(key: Key, value_size: Size) -> Bool { 1 + key.size() + value_size <= largest_item }

fn tag_of(hash: u64) -> u8 { max(u8.wrap(hash), vacated + 1) }

fn Table.home(self, hash: u64) -> Position { Size(hash.mul_high(u64(@homes))) }

// Returns a bit for each of the slots from `at` on whose tag passes a test.
inline fn Table.tags_where(self, at: Position, passes: fn(u8) -> Bool) -> u64 {
  tags = @tags[at..at + window]
  masks.bitmask_x16(k => passes(tags[k]))
}

// These start loading what `find` needs if the key isn't there, what else it needs if the key is,
// and what `add` needs.
pub inline fn Table.prefetch_tags(self, hash: u64) { @tags.prefetch(@home(hash)) }

pub inline fn Table.prefetch_cells(self, hash: u64) {
  for line in 0..3 { @cells.prefetch(@home(hash) * @width + 64 * line) }
}

pub inline fn Table.prefetch_free_cell(self, hash: u64) {
  start = @free_slot(hash) * @width
  @cells.prefetch(start)
  @cells.prefetch(start + @width - 1)
}

// Returns the first item that has this key, or else the next one after an item that was found.
pub inline fn Table.find(self, key: Key, hash: u64, after: Position? = none) -> Position? {
  var at: Position = if after is some(found) { found + 1 } else { @home(hash) }
  loop {
    // The search ends at the first slot that was never used.
    ends = @tags_where(at, tag => tag == never_used)
    var matches = @tags_where(at, tag => tag == tag_of(hash)) & (ends ^ (ends -% 1))
    while matches != 0 {
      slot = at + matches.trailing_zeros()
      if key.is_at(@item(slot)[1..]) { return slot }
      matches &= matches - 1
    }

    if ends != 0 { return none }
    at += window
  }
}

// `key` has to be the item's.
pub inline fn Table.value(self, at: Position, key: Key) -> [u8] { @item(at)[1 + key.size()..] }

inline fn Table.item(self, at: Position) -> [u8] {
  cell = @cells[at * @width..]
  start = if cell[0] > 0 { cell } else { @spilled[Size(cell.load_le64(0) >> 8)..] }
  start[..start[0]]
}

pub inline fn Table.remove(edit self, at: Position) {
  require @tags[at] > vacated

  @tags[at] = vacated
  @items -= 1
}

// `store_value` is given the place for the value.
pub inline fn Table.add(
  edit self,
  key: Key,
  hash: u64,
  value_size: Size,
  store_value: fn(edit [u8]),
) {
  require can_hold(key, value_size)

  if @slots_left == 0 or @spilled.size > @spill_limit { @rebuild() }
  size = 1 + key.size() + value_size
  @place(hash, size, (edit item) => {
    item[0] = u8(size)
    key.store(edit item[1..])
    store_value(edit item[size - value_size..size])
  })
}

// `fill` is given room for the item, and at least nine bytes.
inline fn Table.place(edit self, hash: u64, size: Size, fill: fn(edit [u8])) {
  at = @free_slot(hash)
  if at + window == @tags.size { @add_slots() }
  @slots_left -= Int(@tags[at] == never_used)
  @tags[at] = tag_of(hash)
  @items += 1
  if size <= @width {
    fill(edit @cells.chunk(at, @width))
  } else {
    start = @spilled.size
    @cells.store_le64(at * @width, u64(start) << 8)
    @spilled.grow_by(size, 0)
    fill(edit @spilled[start..])
  }
}

inline fn Table.free_slot(self, hash: u64) -> Position {
  var at = @home(hash)
  loop {
    free = @tags_where(at, tag => tag <= vacated)
    if free != 0 { return at + free.trailing_zeros() }
    at += window
  }
}

fn Table.add_slots(edit self) {
  more = max(window, @tags.size - window - @homes)
  @tags.reserve_exact(more)
  @tags.grow_by(more, never_used)
  @cells.reserve_exact(more * @width)
  @cells.grow_by(more * @width, 0)
}

// Moves the items to a table that has room for more, and whose cells suit them.
fn Table.rebuild(edit self) {
  items = max(@items, @homes * emptiest / 100)
  before = replace(edit self, Table.with_room_for(items, @best_width()))
  for first in 0..before.tags.size - window by window {
    var in_use = before.tags_where(first, tag => tag > vacated)
    while in_use != 0 {
      item = before.item(first + in_use.trailing_zeros())
      @place(Key.load(item[1..]).hash(), item.size, (edit to) => to[..item.size].copy_from(item))
      in_use &= in_use - 1
    }
  }

  @spill_limit += 2 * @spilled.size
}

// Goes by the first items, which are as good as random. Later ones tend to be a little longer.
fn Table.best_width(self) -> Width {
  var sizes = List<Int>()
  for at, tag in @tags {
    if tag > vacated { sizes.push(@item(at).size) }
    if sizes.size == 64 { break }
  }

  sizes.sort()
  usual = sizes.get(sizes.size * 7 / 8) else return @width
  (usual + 1).clamp(9, largest_item)
}
