// A hash table from keys to short values. A key may have several values.
//
// Items are packed into pages, in the order that they were added, and a slot says where one is. The
// slots take only a few bytes each, so adding a new key touches little that isn't in the cache.

import ./key { Key }

// An item is its size, a key and a value. The size is one byte, with this bit set once it's
// removed.
const removed: u8 = 128
const largest_item = 127

const page_size = 1 << 14

// A slot that's in use has some bits of its key's hash, which are its tag, above its item's place.
const never_used: u64 = 0
const vacated: u64 = 1
const least_tag_bits = 10

pub type Table {
  pages: List<List<u8>> = [],
  items: Size = 0,
  removed_items: Size = 0,
  slots: Slots,
}

// Each slot is `width` bytes. There's a power of two of them, and a quarter have never been used.
type Slots { bytes: List<u8>, count: Size, width: Size, place_bits: Size, touched: Size = 0 }

// Says which slot an item has. This is only good until the next `add`.
pub type Position = Size

pub fn Table.with_room_for(items: Size) -> Table {
  Table { slots: Slots.new(items, items * largest_item / 4) }
}

pub fn can_hold(key: Key, value_size: Size) -> Bool { 1 + key.size() + value_size <= largest_item }

// Starts loading the slots for a key that has this hash.
pub inline fn Table.prefetch(self, hash: u64) {
  at = @slots.home(hash) * @slots.width
  @slots.bytes.prefetch(at)
  @slots.bytes.prefetch(at + 32)
}

// Returns the first item that has this key, or else the next one after an item that was found.
pub inline fn Table.find(self, key: Key, hash: u64, after: Position? = none) -> Position? {
  tag = @slots.tag(hash)
  var at = if after is some(found) { @slots.next(found) } else { @slots.home(hash) }
  loop {
    slot = @slots.get(at)
    if slot == never_used { return none }
    if slot >> @slots.place_bits == tag and key.is_at(@item(at)[1..]) { return at }
    at = @slots.next(at)
  }
}

// `key` has to be the item's.
pub inline fn Table.value(self, at: Position, key: Key) -> [u8] {
  item = @item(at)
  item[1 + key.size()..item[0]]
}

// Returns an item, and whatever follows it in its page.
inline fn Table.item(self, at: Position) -> [u8] {
  place = @slots.place(at)
  @pages[place / page_size][place % page_size..]
}

pub inline fn Table.remove(edit self, at: Position) {
  require @slots.get(at) > vacated

  place = @slots.place(at)
  @pages[place / page_size][place % page_size] |= removed
  @slots.set(at, vacated)
  @items -= 1
  @removed_items += 1
}

// `put_value` has to append `value_size` bytes.
pub inline fn Table.add(
  edit self,
  key: Key,
  hash: u64,
  value_size: Size,
  put_value: fn(edit List<u8>),
) {
  require can_hold(key, value_size)

  if not @slots.has_room(@pages.size) { @rebuild() }
  size = 1 + key.size() + value_size
  place = @next_place()
  edit page = @pages[place / page_size]
  page.push(u8(size))
  key.put(edit page)
  put_value(edit page)
  @slots.add(hash, place)
  @items += 1
}

// Returns where the next item goes. Numbers are written eight bytes at a time, so it has some
// spare.
inline fn Table.next_place(edit self) -> Size {
  if @pages.last() is not some(page) or page.size + largest_item + 8 > page_size { @add_page() }
  (@pages.size - 1) * page_size + @pages[@pages.size - 1].size
}

fn Table.add_page(edit self) {
  // The first page grows as it's filled, since many shelves need much less.
  var page = List<u8>()
  if not @pages.is_empty() { page.reserve_exact(page_size) }
  @pages.push(page)
}

// Makes slots with room for as many items again, and first drops the removed ones if they're many.
fn Table.rebuild(edit self) {
  if @removed_items > @items / 4 {
    for page in @pages.take() {
      each_item(page, (_, item) => @pages[@next_place() / page_size].extend(item))
    }

    @removed_items = 0
  }

  @slots = Slots.new(@items + @items / 4, @pages.size * page_size)
  for number, page in @pages {
    each_item(page, (at, item) => @slots.add(Key.load(item[1..]).hash(), number * page_size + at))
  }
}

// Calls `visit` with each item that hasn't been removed, and where it is in its page.
inline fn each_item(page: [u8], visit: fn(Size, [u8])) {
  var at: Size = 0
  while at < page.size {
    size = page[at] & ~removed
    if page[at] < removed { visit(at, page[at..at + size]) }
    at += size
  }
}

// Returns slots for more than this many items, and for more than twice this many bytes of them.
fn Slots.new(items: Size, bytes: Size) -> Slots {
  count = 8 << u64(items / 6).bit_width()
  place_bits = u64(2 * (bytes + page_size)).bit_width()
  width = (place_bits + least_tag_bits).ceil_div(8)
  Slots { bytes: List.filled(count * width + 8, u8(0)), count, width, place_bits }
}

// Whether there's a slot for another item, which may start another page.
fn Slots.has_room(self, pages: Size) -> Bool {
  4 * @touched < 3 * @count and (pages * page_size) >> @place_bits == 0
}

fn Slots.home(self, hash: u64) -> Size { Size(hash & u64(@count - 1)) }

fn Slots.next(self, at: Size) -> Size { (at + 1) & (@count - 1) }

// A tag's top bit is set, so that it isn't zero.
fn Slots.tag(self, hash: u64) -> u64 { (hash | (1 << 63)) >> (64 - 8 * @width + @place_bits) }

fn Slots.mask(self) -> u64 { u64.max_value() >> (64 - 8 * @width) }

fn Slots.get(self, at: Size) -> u64 { @bytes.load_le64(at * @width) & @mask() }

fn Slots.place(self, at: Size) -> Size { Size(@get(at) & ((u64(1) << @place_bits) - 1)) }

fn Slots.set(edit self, at: Size, slot: u64) {
  @bytes.store_le64(at * @width, (@bytes.load_le64(at * @width) & ~@mask()) | slot)
}

inline fn Slots.add(edit self, hash: u64, place: Size) {
  var at = @home(hash)
  while @get(at) > vacated { at = @next(at) }
  @touched += Int(@get(at) == never_used)
  @set(at, (@tag(hash) << @place_bits) | u64(place))
}
