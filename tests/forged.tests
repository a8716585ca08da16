// Devices whose checksums are right, but whose logs say what can't be true.

import crc
import random { Rng }
import ../catalog/entry { Details, Entry }
import ../device { Device }
import ../disk/blocks { Link, Place }
import ../disk/extent { Extent }
import ../disk/fixtures { read_blocks, read_whole_device, small, small_disk }
import ../disk/layout { Layout, header_size }
import ../disk/log { Stored }
import ../disk/wire { Reader }
import ../shared/record { Checkpoint, Event, Record, RegionTotals, ShelfTotals, Span }
import ../shared/root { Root }
import ../shared/shared_log { SharedLog }
import ../spacelog { FileSystem, Options }
import ../volume/volume { Volume }
import ./helpers/checks { read_all }
import ./helpers/devices { WornDevice }

with Device = small_disk()

const largest = 1 << 56
const one_region = Layout { ..small, region_blocks: small.blocks }

test "deleting a file whose blocks are free already is damage" {
  var volume = Volume.format(one_region, 1)
  search = volume.catalog.search("forged")
  details = Details { size: 1, checksum: 0, extents: [Extent { start: 200, length: 1 }] }
  volume.catalog.add(edit volume.shared, search, details)
  volume.commit()

  var files = FileSystem.mount()
  files.write("loads the region", "photo")
  files.delete("forged")
  expect files.commit() fails :damaged
}

test "a change that's outside its region is damage" {
  var volume = Volume.format(small, 1)
  volume.shared.append(0, :freed(Extent { start: largest, length: 1 }))
  volume.commit()
  expect FileSystem.mount() fails :damaged
}

test "a shelf with more files than its log or the device could hold is damage" {
  var volume = Volume.format(small, 1)
  size = each(0, largest)
  for shelf in 0..2 {
    checkpoint = Checkpoint { stored: Stored { size }, since: volume.shared.end() }
    totals = ShelfTotals { files: largest, live_bytes: size }
    volume.shared.append(shelf, :shelf_flushed(checkpoint, totals))
  }

  volume.commit()
  expect FileSystem.mount() fails :damaged
}

test "a shared log with no positions left is damage" {
  layout = one_region
  start = largest - largest % layout.payload()
  checkpoint = Checkpoint { stored: Stored {}, since: start }
  free = RegionTotals { free: layout.blocks, longest: layout.blocks, condensed_size: 0 }
  var tail = List<u8>()
  Record { index: 0, event: :region_flushed(checkpoint, free) }.put(edit tail)
  Record {
    index: 0,
    event: :shelf_flushed(checkpoint, ShelfTotals { files: 0, live_bytes: 0 }),
  }.put(edit tail)

  Root { layout, start, end: start + tail.size, last: Link {}, tail }.save(0)

  expect FileSystem.mount() fails :damaged
}

test "a root that links to an impossible block is just one bad copy"
    with Device = WornDevice { disk: small_disk() } {
  var files = FileSystem.format()
  files.write("kept", "photo")
  files.commit()

  bad = each(0, 1)
  var bytes = read_blocks(bad)
  bytes.store_le64(each(40, 52), u64.max_value())
  bytes.store_le32(header_size - 4, 0)
  bytes.store_le32(header_size - 4, crc.crc32c(0, bytes))
  blocks.write(bad, bytes)
  expect files.audit() succeeds
  expect FileSystem.mount().names() == ["kept"]

  // That mount put the copy right.
  blocks.write(bad, bytes)
  Device.spoil(1 - bad, :unreadable)
  expect files.audit() fails :device_failed
  expect FileSystem.mount() fails :device_failed
}

// Writes the shared log again, with lies among its numbers. They reach the other logs from there.
type Forger {
  rng: Rng,
  chance_of_lie: F64,
  // Where each record is in the forged log, by its position in the true one.
  moved: Map<Int, Size> = Map(),
}

fn Forger.number(edit self, truth: Size, weight: F64 = 1.0) -> Size {
  if not @rng.chance(weight * @chance_of_lie) { return truth }
  match @rng.below(4) {
    0 => (truth + @rng.between(-3, 3)).clamp(0, largest)
    1 => @rng.below(small.blocks)
    2 => 1 << @rng.below(57)
    else => largest - @rng.below(1 << @rng.below(14))
  }
}

fn Forger.extent(edit self, truth: Extent) -> Extent {
  Extent { start: @number(truth.start), length: @number(truth.length) }
}

fn Forger.place(edit self, truth: Place) -> Place {
  Place { first: @number(truth.first), second: truth.second.map(second => @number(second)) }
}

fn Forger.checkpoint(edit self, truth: Checkpoint) -> Checkpoint {
  last = Link { ..truth.stored.last, place: @place(truth.stored.last.place) }
  stored = Stored { last, size: @number(truth.stored.size) }

  // A checkpoint from before the log's start has a newer one after it.
  Checkpoint { stored, since: @number(@moved.get(truth.since) else 0) }
}

fn Forger.entry(edit self, bytes: [u8]) -> List<u8> {
  truth = Entry.decode(bytes)
  var forged = List<u8>(), extents = List<Extent>()
  for extent in truth.details.extents { extents.push(@extent(extent)) }
  wire.put_bytes(edit forged, truth.name)
  Details { ..truth.details, size: @number(truth.details.size), extents }.put(edit forged)
  forged
}

fn Forger.put(edit self, truth: Record, edit out: List<u8>) {
  entry = if truth.event is :added(bytes) { @entry(bytes) } else { List<u8>() }
  event: Event = match truth.event {
    :allocated(extent, longest) => :allocated(@extent(extent), @number(longest))
    :freed(extent) => :freed(@extent(extent))
    :region_flushed(checkpoint, totals) => {
      (free, longest) = (@number(totals.free), @number(totals.longest))
      forged = RegionTotals { free, longest, condensed_size: @number(totals.condensed_size) }
      :region_flushed(@checkpoint(checkpoint), forged)
    }
    :added(_) => :added(entry)
    :removed(span) => :removed(Span { offset: @number(span.offset), size: @number(span.size) })
    :shelf_flushed(checkpoint, totals) => {
      forged = ShelfTotals { files: @number(totals.files), live_bytes: @number(totals.live_bytes) }
      :shelf_flushed(@checkpoint(checkpoint), forged)
    }
  }

  // An index shares one number with the record's kind.
  Record { index: min(@number(truth.index), largest / 8 - 1), event }.put(edit out)
}

fn Forger.forge(edit self) {
  truth = Root.load().root
  (log, records) = SharedLog.open(truth)
  payload = truth.layout.payload()
  var reader = Reader.new(records), bytes = List<u8>()
  start =
    min(@number(truth.start, weight: 40.0), largest - 2 * records.size - 100) / payload * payload
  while not reader.is_done() {
    @moved[truth.start + reader.at] = start + bytes.size
    @put(Record.read(edit reader), edit bytes)
  }

  // The log keeps its blocks, and takes any more that it needs from the end of the device.
  (targets, count) = (log.places(), bytes.size / payload)
  var last = Link {}
  for at in 0..count {
    target = targets.get(at) else Place { first: truth.layout.blocks - 1 - at }
    last = blocks.write_linked(truth.layout, target, last, bytes.chunk(at, payload))
  }

  Root { ..truth, start, end: start + bytes.size, last, tail: bytes[count * payload..] }.save(0)
}

// Refusing this condenses every log that looks wasteful.
const too_large = List.filled(small.blocks * small.block_size, u8(0))

fn make_calls(edit files: FileSystem, edit rng: Rng, count: Int) {
  for _ in 0..count {
    number = rng.below(30)
    name = "photo {number}".pad_end(if number % 7 == 0 { 130 } else { 0 })
    {
      match rng.below(22) {
        0 => _ = files.audit()
        1 => _ = files.names()
        2 => files.write(name, too_large)
        3..=4 => files.commit()
        5..=7 => _ = files.read(name)
        8..=12 => files.delete(name)
        13 => _ = files.scrub()
        14 => files.erase(name)
        else => files.write(name, List.filled(rng.below(2000), u8(0)))
      }
    } catch :not_found | :damaged | :full {}
  }
}

fn used_file_system(edit rng: Rng, log_copies: Int) -> FileSystem {
  var files = FileSystem.format(Options { region_blocks: 400, shared_log_blocks: 8, log_copies })
  make_calls(edit files, edit rng, rng.below(200))
  files.commit()
  files
}

test "a forger that tells no lies leaves the files as they were" (seed: u32) {
  var rng = random.new(seed), files = used_file_system(edit rng, each(1, 2))
  truth = read_all(edit files)
  var forger = Forger { rng, chance_of_lie: 0.0 }
  forger.forge()
  files = FileSystem.mount()
  expect read_all(edit files) == truth
}

test "whatever a forged device says, each call returns or fails with a Problem" (seed: u32) {
  set_time_limit(120s)
  var rng = random.new(seed)
  _ = used_file_system(edit rng, each(1, 2))
  original = read_whole_device()
  for _ in 0..20 {
    blocks.write(0, original)
    var forger = Forger { rng: random.new(rng.below(1 << 32)), chance_of_lie: 0.005 }
    forger.forge()
    for _ in 0..2 {
      var files = FileSystem.mount(1 + rng.below(3)) catch :damaged { break }
      make_calls(edit files, edit rng, 60) catch :stopped {}
    }
  }
}
