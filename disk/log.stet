// The log of one region or shelf: a chain of blocks on the device, and after it the records that so
// far are only in the shared log.
//
// A flush is planned first and carried out later, because allocating its blocks in between may add
// records to this very log. Those wait for the next flush.

import ./blocks { Chain, Link, Place }
import ./layout { Layout, header_size }

// The part of a log that's on the device. Only its last block may be partly filled.
pub data Stored { last: Link = Link {}, size: Size = 0 }

pub type Log { pub readonly stored: Stored = Stored {}, pub waiting: List<u8> = [] }

pub fn Log.new(stored: Stored = Stored {}) -> Log { Log { stored } }

pub fn Log.size(self) -> Int { @stored.size + @waiting.size }

pub fn Log.blocks(self, layout: Layout) -> Size { layout.log_blocks(@stored.size) }

// Returns the log's blocks and all of its records, including those that are waiting.
pub fn Log.read(self, layout: Layout) -> Chain {
  claim if succeeds { result.links.size == @blocks(layout) }
  claim if succeeds {
    result.bytes.size == @size() and result.bytes[@stored.size..] == @waiting
  }

  var chain = blocks.read_chain(layout, @stored.last, @blocks(layout), @waiting.size)
  chain.bytes.truncate(@stored.size)
  chain.bytes.extend(@waiting)
  chain
}

// Returns some of the log's bytes, and reads only the blocks that they're in.
pub fn Log.read_part(self, layout: Layout, links: [Link], offset: Size, count: Size) -> List<u8> {
  require links.size == @blocks(layout), offset + count <= @size()

  end = offset + count
  var bytes = List<u8>(), at: Int = offset
  while at < min(end, @stored.size) {
    block = blocks.read_linked(layout, links[at / layout.payload()])
    piece = block[header_size + at % layout.payload()..].first_items(min(end, @stored.size) - at)
    bytes.extend(piece)
    at += piece.size
  }

  if at < end {
    bytes.extend(@waiting[at - @stored.size..end - @stored.size])
  }

  bytes
}

pub type Flush {
  // The part of the log that stays as it is, and the bytes to write after it.
  pub readonly kept: Stored,
  pub readonly bytes: List<u8>,
  // The blocks that the log won't need any more.
  pub readonly dropped: List<Link>,
  // How many of the waiting bytes this flush accounts for.
  pub readonly covers: Size,
  pub readonly is_condensing: Bool = false,
}

pub fn Flush.blocks_needed(self, layout: Layout) -> Size { layout.log_blocks(@bytes.size) }

// Whether a flush's bytes take the place of all of a log, including what's waiting.
pub spec fn Flush.replaces(self, log: Log) -> Bool {
  @kept.size == 0 and @covers == log.waiting.size
}

// A flush either appends all that's waiting, or leaves the log in fewer blocks than it had.
pub spec fn appends_or_shrinks(layout: Layout, before: Log, size_after: Int) -> Bool {
  size_after == before.size()
    or size_after.ceil_div(layout.payload()) < before.stored.size.ceil_div(layout.payload())
}

// Plans to append the waiting records. A partly filled last block is written again elsewhere, so
// that the log stays dense and what's committed is never overwritten.
pub fn Log.plan_append(self, layout: Layout) -> Flush {
  claim if succeeds { result.kept.size + result.bytes.size == @size() }
  claim if succeeds {
    not result.is_condensing
      and result.covers == @waiting.size
      and result.bytes.size >= @waiting.size
      and result.bytes[result.bytes.size - @waiting.size..] == @waiting
  }

  // The reserve counts on this.
  claim if succeeds {
    result.blocks_needed(layout) <= layout.log_blocks(@waiting.size) + 1
  }

  partial = @stored.size % layout.payload()
  if partial == 0 or @waiting.is_empty() {
    return Flush { kept: @stored, bytes: @waiting, dropped: [], covers: @waiting.size }
  }

  block = blocks.read_linked(layout, @stored.last)
  Flush {
    kept: Stored { last: Link.load(block), size: @stored.size - partial },
    bytes: concat([block[header_size..header_size + partial], @waiting]),
    dropped: [@stored.last],
    covers: @waiting.size,
  }
}

// Whether to try condensing a log that would then have about `estimate` bytes. Waiting until half
// of it is waste keeps the cost of rewriting in proportion to what was appended.
pub fn Log.is_wasteful(self, layout: Layout, estimate: Size, spare_blocks: Size) -> Bool {
  needed = layout.log_blocks(estimate)
  @stored.size > 0 and @blocks(layout) >= 2 * needed and needed <= spare_blocks
}

// Plans to replace the whole log, which is in the blocks `links`, by records that mean the same.
// Returns none unless that saves a block.
pub fn Log.plan_condense(
  self,
  layout: Layout,
  take links: List<Link>,
  take records: List<u8>,
) -> Flush? {
  require links.size == @blocks(layout)
  claim (result is not none) == (layout.log_blocks((old records).size) < @blocks(layout))
  claim if result is some(plan) {
    plan.is_condensing and plan.replaces(self) and plan.bytes == old records
  }

  if layout.log_blocks(records.size) >= @blocks(layout) { return none }
  Flush {
    kept: Stored {},
    bytes: records,
    dropped: links,
    covers: @waiting.size,
    is_condensing: true,
  }
}

// Writes a flush to blocks that were allocated for it, and returns the links to them.
pub fn Log.flush(edit self, layout: Layout, plan: Flush, targets: [Place]) -> List<Link> {
  require targets.size == plan.blocks_needed(layout)
  claim if succeeds { @stored.size == plan.kept.size + plan.bytes.size }
  claim if succeeds {
    plan.covers <= old @waiting.size and @waiting == (old @waiting)[plan.covers..]
  }

  var last = plan.kept.last, links = List<Link>()
  for at, target in targets {
    last = blocks.write_linked(layout, target, last, plan.bytes.chunk_up_to(at, layout.payload()))
    links.push(last)
  }

  @stored = Stored { last, size: plan.kept.size + plan.bytes.size }
  @waiting = copy @waiting[plan.covers..]
  links
}
