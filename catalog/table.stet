// A hash table from keys to short values. Both are packed into the bucket that the key hashes to,
// so a lookup waits for memory only once. A key may have several values.
//
// A bucket is a header and then items. An item is its size, a key and a value. An item that doesn't
// fit in its bucket goes in the next one that has room.

import ./key { Key }

const bucket_size = 256

// The header's first byte is the size of the items. The next two have a bit set for each item that
// has passed over the bucket, chosen by its hash.
const header_size = 3
const room = bucket_size - header_size

// With longer items, too few would fit in a bucket.
const largest_item = 64

// Keys are loaded and stored eight bytes at a time, so the last bucket has these after it.
const padding = 8

// A table is rebuilt when this percentage of it is used up, and then starts at the second.
const fullest = 82
const emptiest = 55

pub type Table {
  bytes: List<u8>,
  // How many buckets keys hash to. There may be more after those, for items that overflow.
  homes: Size,
  // The size of the items.
  live: Size = 0,
  // What counts against the table besides: the ends of buckets that were too short for an item, and
  // removed items that have left their bits in the buckets they passed over.
  lost: Size = 0,
}

// Where an item is. This is only good until the next change.
pub type Position = Size

// Returns a table for items of this total size.
pub fn Table.with_room_for(size: Size) -> Table {
  homes = max(1, (100 * size).ceil_div(emptiest * room))
  Table { bytes: List.filled((homes + homes / 256) * bucket_size + padding, u8(0)), homes }
}

pub fn item_size(key: Key, value_size: Size) -> Int { 1 + key.size() + value_size }

pub fn can_hold(key: Key, value_size: Size) -> Bool { item_size(key, value_size) <= largest_item }

fn Table.home(self, hash: u64) -> Size { Size(hash.mul_high(u64(@homes))) * bucket_size }

fn passing_bit(hash: u64) -> u16 { u16(1) << Int(hash & 15) }

// Starts loading the bucket for a key that has this hash.
pub inline fn Table.prefetch(self, hash: u64) {
  bucket = @home(hash)
  for line in 0..=bucket_size / 64 { @bytes.prefetch(bucket + 64 * line) }
}

// Returns the first item that has this key, of those from position `from` on.
pub inline fn Table.find(self, key: Key, hash: u64, from: Size = 0) -> Position? {
  var bucket = @home(hash)
  loop {
    end = bucket + header_size + @bytes[bucket]
    var at = bucket + header_size
    while at < end {
      if key.is_at(@bytes[at + 1..]) and at >= from { return at }
      at += @bytes[at]
    }

    if (@bytes.load_le16(bucket + 1) & passing_bit(hash)) == 0 { return none }
    bucket += bucket_size
  }
}

// `key` has to be the item's.
pub inline fn Table.value(self, at: Position, key: Key) -> [u8] {
  @bytes[at + 1 + key.size()..at + @bytes[at]]
}

// `hash` has to be that of the item's key.
pub fn Table.remove(edit self, at: Position, hash: u64) {
  bucket = at - at % bucket_size
  size = @bytes[at]
  end = bucket + header_size + @bytes[bucket]
  @bytes.copy_items(at + size, at, end - at - size)
  @bytes[bucket] -= size
  @live -= size
  if bucket != @home(hash) { @lost += size }
}

pub inline fn Table.add(edit self, key: Key, hash: u64, value: [u8]) {
  require can_hold(key, value.size)

  if 100 * (@live + @lost) > fullest * room * @homes { @rebuild() }
  size = item_size(key, value.size)
  at = @claim_room(hash, size)
  var item = [u8(size); largest_item + padding]
  key.store(edit item[1..])
  item[size - value.size..size].copy_from(value)
  @bytes[at..at + size].copy_from(item[..size])
}

// Finds a place for an item, and counts it.
inline fn Table.claim_room(edit self, hash: u64, size: Size) -> Position {
  var bucket = @home(hash)
  while @bytes[bucket] + size > room {
    @pass_over(bucket, hash)
    bucket += bucket_size
  }

  at = bucket + header_size + @bytes[bucket]
  @bytes[bucket] += u8(size)
  @live += size
  at
}

fn Table.pass_over(edit self, bucket: Size, hash: u64) {
  passed = @bytes.load_le16(bucket + 1)
  if passed == 0 { @lost += room - @bytes[bucket] }
  @bytes.store_le16(bucket + 1, passed | passing_bit(hash))
  if bucket + bucket_size + padding == @bytes.size {
    @bytes.reserve_exact(bucket_size)
    @bytes.grow_by(bucket_size, 0)
  }
}

// Moves the items to a table of the right size for them.
fn Table.rebuild(edit self) {
  old_bytes = replace(edit self, Table.with_room_for(@live)).bytes
  for bucket in 0..old_bytes.size - padding by bucket_size {
    end = bucket + header_size + old_bytes[bucket]
    var at = bucket + header_size
    while at < end {
      size = old_bytes[at]
      to = @claim_room(Key.load(old_bytes[at + 1..]).hash(), size)
      @bytes[to..to + size].copy_from(old_bytes[at..at + size])
      at += size
    }
  }
}
