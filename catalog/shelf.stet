// A share of the catalog: the files whose names hash to it. It's kept as a log, like a region, or
// else deleting a file would still cost a write of its own.
//
// A record that adds a file is its entry's size times two, and then the entry. One that removes a
// file is the offset of the record that added it times two, plus one.

import xxh
import ../disk/blocks { Link }
import ../disk/layout { Layout }
import ../disk/log { Flush, Log, appends_or_shrinks }
import ../disk/wire { Reader }
import ../problem { Problem }
import ../shared/record { ShelfTotals, Span }
import ./entry { Entry, name_in }
import ./name_index { NameIndex }

pub type Shelf {
  pub readonly log: Log = Log.new(),
  // `live_bytes` is the size of the records that add the files which are still there.
  pub readonly totals: ShelfTotals = ShelfTotals { files: 0, live_bytes: 0 },
  // This is made at the first lookup, and lets later ones read just the block that they need.
  lookup: Lookup? = none,
}

data Lookup { links: List<Link>, names: NameIndex }

// A file's entry, and the record that it's in.
pub data Found { entry: Entry, span: Span }

pub fn hash_of(name: [u8]) -> u64 { xxh.xxh64(name) }

pub fn Shelf.empty() -> Shelf { Shelf {} }

pub fn Shelf.new(take log: Log, totals: ShelfTotals) -> Shelf { Shelf { log, totals } }

pub fn Shelf.find(edit self, layout: Layout, name: Str) -> Found? {
  if @lookup is none { @lookup = @make_lookup(layout) }
  lookup = @lookup else panic("it was just made")
  for offset in lookup.names.candidates(hash_of(name)) {
    found = @read_entry(layout, lookup.links, offset)
    if found.entry.name == name { return found }
  }

  none
}

fn Shelf.make_lookup(self, layout: Layout) -> Lookup {
  chain = @log.read(layout)
  live = live_records(chain.bytes)
  var names = NameIndex.with_room_for(live.size)
  for record in live { names.add(hash_of(name_in(record.entry)), record.offset) }
  Lookup { links: chain.links, names }
}

fn Shelf.read_entry(self, layout: Layout, links: [Link], offset: Size) -> Found {
  // An entry is rarely longer than this, so one read usually gets both its size and all of it.
  usual_size = 96
  var bytes = @log.read_part(layout, links, offset, min(usual_size, @log.size() - offset))
  var header = Reader.new(bytes)
  entry_size = header.number() / 2
  entry_start = header.at
  size = entry_start + entry_size
  if size > bytes.size {
    bytes.extend(@log.read_part(layout, links, offset + bytes.size, size - bytes.size))
  }

  Found { entry: Entry.decode(bytes[entry_start..size]), span: Span { offset, size } }
}

pub fn Shelf.entries(self, layout: Layout) -> List<Entry> {
  live_records(@log.read(layout).bytes).map(record => Entry.decode(record.entry))
}

// Adds an encoded entry, whose name mustn't be on the shelf already. Returns its record's size.
pub fn Shelf.add(edit self, entry: [u8]) -> ignorable Size {
  offset = @log.size()
  if edit @lookup is some(lookup) { lookup.names.add(hash_of(name_in(entry)), offset) }
  put_entry(edit @log.waiting, entry)
  size = @log.size() - offset
  @totals.files += 1
  @totals.live_bytes += size
  size
}

pub fn Shelf.remove(edit self, found: Found) {
  if edit @lookup is some(lookup) {
    lookup.names.remove(hash_of(found.entry.name), found.span.offset)
  }

  @record_removal(found.span)
}

// Startup calls this directly, since it has no lookup to keep up to date.
pub fn Shelf.record_removal(edit self, span: Span) {
  if @totals.files == 0 or span.size > @totals.live_bytes or span.offset >= @log.size() {
    fail Problem.damaged
  }

  wire.put(edit @log.waiting, 2 * span.offset + 1)
  @totals.files -= 1
  @totals.live_bytes -= span.size
}

pub fn Shelf.is_wasteful(self, layout: Layout, spare_blocks: Size) -> Bool {
  @log.is_wasteful(layout, @totals.live_bytes, spare_blocks)
}

// Plans to condense the log, if it's wasteful and that takes at most `spare_blocks`, and otherwise
// to append to it.
pub fn Shelf.plan_flush(self, layout: Layout, spare_blocks: Size) -> Flush {
  claim if succeeds {
    appends_or_shrinks(layout, @log, result.kept.size + result.bytes.size)
  }

  if not @is_wasteful(layout, spare_blocks) { return @log.plan_append(layout) }

  chain = @log.read(layout)
  var records = List<u8>()
  for record in live_records(chain.bytes) { put_entry(edit records, record.entry) }
  if records.size != @totals.live_bytes { fail Problem.damaged }
  @log.plan_condense(layout, chain.links, records) else @log.plan_append(layout)
}

pub fn Shelf.flush(edit self, layout: Layout, plan: Flush, targets: [Size]) {
  written = @log.flush(layout, plan, targets)

  // Condensing moves every record.
  if plan.is_condensing { @lookup = none }
  edit lookup = @lookup else return
  lookup.links.truncate(lookup.links.size - plan.dropped.size)
  lookup.links.extend(written)
}

fn put_entry(edit out: List<u8>, entry: [u8]) {
  wire.put(edit out, 2 * entry.size)
  out.extend(entry)
}

data Added { offset: Size, entry: [u8], is_live: Bool = true }

// Replays a shelf's log, and returns the records that haven't been removed.
fn live_records(log: [u8]) -> List<Added> {
  var added = List<Added>(), reader = Reader.new(log)
  while not reader.is_done() {
    offset = reader.at
    head = reader.number()
    if head % 2 == 0 {
      added.push(Added { offset, entry: reader.bytes(head / 2) })
    } else {
      at = added.partition_point(record => record.offset < head / 2)
      edit removed = added.get(at) else fail Problem.damaged
      if removed.offset != head / 2 or not removed.is_live { fail Problem.damaged }
      removed.is_live = false
    }
  }

  added.retain(record => record.is_live)
  added
}
