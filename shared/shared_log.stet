// The log that every change is appended to first, and the only one that startup replays.
//
// A position counts the bytes that were ever appended. The full blocks are a chain, and the bytes
// after them, the tail, are saved in the root.

import ../disk/blocks { Link, Place }
import ../disk/layout { Layout }
import ../problem { Problem }
import ./record { Event, Record }
import ./root { Root }

pub type SharedLog {
  layout: Layout,
  // Nothing before this position is needed any more.
  pub readonly start: Size = 0,
  // The chain's blocks, oldest first. They end where the tail starts.
  chain: Deque<Place> = Deque(),
  last: Link = Link {},
  tail_start: Size = 0,
  tail: List<u8> = [],
}

pub fn SharedLog.new(layout: Layout) -> SharedLog { SharedLog { layout } }

// Reads the log that a root points to, and returns it with its records from `start` on.
pub fn SharedLog.open(root: Root) -> (SharedLog, List<u8>) {
  claim never (fails Problem.not_formatted)

  payload = root.layout.payload()
  var chain = blocks.read_chain(root.layout, root.last, root.chain_blocks(), root.tail.size)
  chain.bytes.extend(root.tail)
  log = SharedLog {
    layout: root.layout,
    start: root.start,
    chain: Deque.of(chain.links.map(link => link.place)),
    last: root.last,
    tail_start: root.end - root.tail.size,
    tail: root.tail,
  }

  (log, copy chain.bytes[root.start % payload..])
}

pub fn SharedLog.end(self) -> Size { @tail_start + @tail.size }

pub fn SharedLog.places(self) -> List<Place> { @chain.map(place => place) }

pub inline fn SharedLog.append(edit self, index: Size, event: Event) {
  Record { index, event }.put(edit @tail)
}

// Forgets what's before a position, and returns the blocks that held only that.
pub fn SharedLog.forget_before(edit self, position: Size) -> List<Place> {
  require @start <= position <= @end()

  payload = @layout.payload()
  @start = position
  var dropped = List<Place>()
  while @tail_start - @chain.size * payload + payload <= position {
    dropped.push(@chain.pop_front() else break)
  }

  // A very large commit distributes its records at once, so most of them are never written here.
  unwritten = position - position % payload - @tail_start
  if unwritten > 0 {
    @tail.remove_range(0, unwritten)
    @tail_start += unwritten
  }

  dropped
}

// How many blocks have to be written before the tail fits in the root.
pub fn SharedLog.full_blocks_in_tail(self) -> Size { @tail.size / @layout.payload() }

// Moves the front of the tail to blocks that were allocated for it, and returns the links to them.
pub fn SharedLog.write_blocks(edit self, targets: [Place]) -> List<Link> {
  require targets.size <= @full_blocks_in_tail()

  payload = @layout.payload()
  var links = List<Link>()
  for at, target in targets {
    @last = blocks.write_linked(@layout, target, @last, @tail.chunk(at, payload))
    @chain.push_back(target)
    links.push(@last)
  }

  @tail.remove_range(0, targets.size * payload)
  @tail_start += targets.size * payload
  links
}

pub fn SharedLog.root(self) -> Root {
  require @full_blocks_in_tail() == 0
  claim result.end == @end()

  Root { layout: @layout, start: @start, end: @end(), last: @last, tail: @tail }
}
