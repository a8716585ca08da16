// A share of the catalog: the files whose names hash to it. It's kept as a log, like a region, or
// else deleting a file would still cost a write of its own.

import leb128
import ../disk/blocks { Link, Place }
import ../disk/layout { Layout }
import ../disk/log { Flush, Log, appends_or_shrinks }
import ../disk/wire { Reader }
import ../problem { Problem }
import ../shared/record { ShelfTotals, Span }
import ./entry { Details, Entry, split }
import ./key { Key, Sample }
import ./records { live_records, meaning, put_entry, put_removal, record_size }
import ./table { Position, Table, can_hold }

pub type Shelf {
  pub readonly log: Log = Log.new(),
  // `live_bytes` is the size of the records that add the files which are still there.
  pub readonly totals: ShelfTotals = ShelfTotals { files: 0, live_bytes: 0 },
  // This is made at the first lookup, and lets most later ones do without the device.
  lookup: Lookup? = none,
}

// The table has an item for each file. Its value is the offset of the file's record, and then the
// file's details. An item that would be too long has only the offset, and the record has to be
// read.
type Lookup { links: List<Link>, sample: Sample, table: Table }
  claim @table.is_valid()

// A name that's being looked up. This is only good until its shelf is next flushed.
pub type Query { pub readonly name: [u8], key: Key, hash: u64 }
  claim @key.is_well_formed() and @hash == @key.hash()

// Whether a name is likely to be on the shelf. This only decides what's prefetched.
pub type Expected = present | absent

// A file's details, its record, and its item in the table.
pub data Found { details: Details, span: Span, item: Position }

pub fn Shelf.empty() -> Shelf { Shelf {} }

pub fn Shelf.new(take log: Log, totals: ShelfTotals) -> Shelf { Shelf { log, totals } }

// Starts to look up a name. Work that's done between this and `find` overlaps the wait for memory.
pub inline fn Shelf.query(edit self, layout: Layout, name: [u8], expected: Expected) -> Query {
  from name

  if @lookup is none { @lookup = @make_lookup(layout, name) }
  lookup = @lookup else panic("it was just made")
  key = lookup.sample.key_for(name)
  hash = key.hash()
  lookup.table.prefetch_tags(hash)
  if expected == :present { lookup.table.prefetch_cells(hash) }

  // A change would append its record here.
  @log.waiting.prefetch(@log.waiting.size + 32)
  Query { name, key, hash }
}

pub spec fn Query.is_exact(self) -> Bool { @key.is_exact() }

pub spec fn Shelf.has_key_at(self, item: Position, query: Query) -> Bool {
  @lookup is some(lookup) and lookup.table.has_key_at(item, query.key)
}

pub fn Shelf.find(self, layout: Layout, query: Query) -> Found? {
  // A file is only found by its key, and unless that's exact, by reading its name too.
  claim if succeeds and result is some(found) {
    @has_key_at(found.item, query)
      and (query.is_exact()
        or last Shelf.read_entry returned (read, _) and read.name.bytes == query.name)
  }

  // None is missed, unless its name was read and was another.
  claim if succeeds and result is none and Shelf.read_entry never called {
    every item: Position { not @has_key_at(item, query) }
  }

  lookup = @lookup else panic("a query makes the lookup")
  var tried: Position? = none
  while lookup.table.find(query.key, query.hash, tried) is some(item) {
    value = lookup.table.value(item, query.key)
    var reader = Reader.new(value)
    offset = reader.number()
    if query.key.is_exact() and not reader.is_done() {
      details = value[reader.at..]
      span = Span { offset, size: record_size(query.name.size, details.size) }
      return Found { details: Details.decode(details), span, item }
    }

    (entry, span) = @read_entry(layout, lookup.links, offset)
    if entry.name.bytes == query.name { return Found { details: entry.details, span, item } }
    tried = item
  }

  // The file is usually about to be added.
  lookup.table.prefetch_free_cell(query.hash)
  none
}

// `sought` is the sample name if the shelf has no other.
fn Shelf.make_lookup(self, layout: Layout, sought: [u8]) -> Lookup {
  chain = @log.read(layout)
  live = live_records(chain.bytes)
  table = Table.with_room_for(live.count)
  var lookup = Lookup { links: chain.links, sample: Sample.of(sought), table }, is_first = true
  live.each((offset, entry) => {
    (name, details) = split(entry)
    if is_first { lookup.sample = Sample.of(name) }
    is_first = false
    key = lookup.sample.key_for(name)
    lookup.add(key, key.hash(), offset, details)
  })

  lookup
}

fn Lookup.add(edit self, key: Key, hash: u64, offset: Size, details: [u8]) {
  proved require key.is_well_formed(), hash == key.hash()

  offset_size = wire.size_of(offset)
  kept = if key.is_exact() and can_hold(key, offset_size + details.size) { details } else { [] }
  @table.add(key, hash, offset_size + kept.size, (edit value) => {
    wire.store(edit value, offset)
    value[offset_size..].copy_from(kept)
  })
}

fn Shelf.read_entry(self, layout: Layout, links: [Link], offset: Size) -> (Entry, Span) {
  // The first read goes to the end of a block, which usually gets the record's size and all of it.
  to_block_end = layout.payload() - offset % layout.payload()
  first_size = min(max(to_block_end, leb128.max_size), @log.size() - offset)
  var bytes = @log.read_part(layout, links, offset, first_size)
  var header = Reader.new(bytes)
  entry_size = header.number() / 2
  entry_start = header.at
  size = entry_start + entry_size
  if size > bytes.size {
    bytes.extend(@log.read_part(layout, links, offset + bytes.size, size - bytes.size))
  }

  (Entry.decode(bytes[entry_start..size]), Span { offset, size })
}

pub fn Shelf.entries(self, layout: Layout) -> List<Entry> {
  var entries = List<Entry>()
  live_records(@log.read(layout).bytes).each((_, entry) => entries.push(Entry.decode(entry)))
  entries
}

// Adds the encoded entry for a query's name, which mustn't be on the shelf already. Returns its
// record's size.
pub fn Shelf.add(edit self, query: Query, entry: [u8]) -> ignorable Size {
  edit lookup = @lookup else panic("a query makes the lookup")
  (_, details) = split(entry)
  lookup.add(query.key, query.hash, @log.size(), details)
  @record_addition(entry)
}

pub fn Shelf.remove(edit self, found: Found) {
  edit lookup = @lookup else panic("a query makes the lookup")
  lookup.table.remove(found.item)
  @record_removal(found.span)
}

// Startup calls these two directly, since it has no lookup to keep up to date.
pub fn Shelf.record_addition(edit self, entry: [u8]) -> ignorable Size {
  offset = @log.size()
  put_entry(edit @log.waiting, entry)
  size = @log.size() - offset
  @totals.files += 1
  @totals.live_bytes += size
  size
}

pub fn Shelf.record_removal(edit self, span: Span) {
  if @totals.files == 0 or span.size > @totals.live_bytes or span.offset >= @log.size() {
    fail Problem.damaged
  }

  put_removal(edit @log.waiting, span.offset)
  @totals.files -= 1
  @totals.live_bytes -= span.size
}

pub fn Shelf.is_wasteful(self, layout: Layout, spare_blocks: Size) -> Bool {
  @log.is_wasteful(layout, @totals.live_bytes, spare_blocks)
}

// Plans to condense the log, if it's wasteful and that takes at most `spare_blocks`, and otherwise
// to append to it.
pub fn Shelf.plan_flush(self, layout: Layout, spare_blocks: Size) -> Flush {
  claim if succeeds {
    appends_or_shrinks(layout, @log, result.kept.size + result.bytes.size)
  }

  // A condensed log has the same files as the one that was read, and fits in the blocks to spare.
  claim if succeeds and result.is_condensing {
    last Log.read returned chain
      and meaning(result.bytes) == meaning(chain.bytes)
      and result.replaces(@log)
      and result.blocks_needed(layout) <= spare_blocks
  }

  if not @is_wasteful(layout, spare_blocks) { return @log.plan_append(layout) }

  chain = @log.read(layout)
  condensed = live_records(chain.bytes).condensed(@totals.live_bytes)
  if condensed.size != @totals.live_bytes { fail Problem.damaged }
  @log.plan_condense(layout, chain.links, condensed) else @log.plan_append(layout)
}

// Writes a flush to blocks that were allocated for it, and returns the links to them.
pub fn Shelf.flush(edit self, layout: Layout, plan: Flush, targets: [Place]) -> List<Link> {
  written = @log.flush(layout, plan, targets)

  // Condensing moves every record.
  if plan.is_condensing { @lookup = none }
  edit lookup = @lookup else return written
  lookup.links.truncate(lookup.links.size - plan.dropped.size)
  lookup.links.extend(written)
  written
}
