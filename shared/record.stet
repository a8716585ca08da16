// The records of the shared log. Each is about one region or one shelf of the catalog.

import ../disk/blocks { Link, Place }
import ../disk/extent { Extent }
import ../disk/layout { LogOwner }
import ../disk/log { Stored }
import ../disk/wire { Reader }

// Where a region's or a shelf's own log is. That log has all of its changes from before position
// `since` of the shared log. Startup finds every log by its newest checkpoint, so there's no table
// of logs to keep up to date.
pub data Checkpoint { stored: Stored, since: Size }

// These are the totals as of a checkpoint's `since`.
pub data RegionTotals { free: Size, longest: Size, condensed_size: Size }
pub data ShelfTotals { files: Size, live_bytes: Size }

pub type Event =
  // The number is the longest run that's left, which keeps the summary true without a load.
  | allocated(Extent, Size)
  | freed(Extent)
  | region_flushed(Checkpoint, RegionTotals)
  // A file's entry in the catalog.
  | added([u8])
  // The part of the shelf's log that held a file's entry.
  | removed(Span)
  | shelf_flushed(Checkpoint, ShelfTotals)

pub data Span { offset: Size, size: Size }

// `index` is the number of the region or the shelf.
pub data Record { index: Size, event: Event }

pub fn Record.owner(self) -> LogOwner {
  match @event {
    :allocated(_, _) | :freed(_) | :region_flushed(_, _) => :region(@index)
    :added(_) | :removed(_) | :shelf_flushed(_, _) => :shelf(@index)
  }
}

// What the device calls an event. A kind's number is its position here, so the order can't change.
// A flush is of another kind if its checkpoint links to a second copy.
type Kind =
  | allocated
  | freed
  | region_flushed
  | added
  | removed
  | shelf_flushed
  | region_flushed_two_copies
  | shelf_flushed_two_copies

// A record starts with its index times this, plus its kind's number.
const kinds = 8

inline fn Event.kind(self) -> Kind {
  match self {
    :allocated(_, _) => :allocated
    :freed(_) => :freed
    :region_flushed(checkpoint, _) if checkpoint.has_second_copy() => :region_flushed_two_copies
    :region_flushed(_, _) => :region_flushed
    :added(_) => :added
    :removed(_) => :removed
    :shelf_flushed(checkpoint, _) if checkpoint.has_second_copy() => :shelf_flushed_two_copies
    :shelf_flushed(_, _) => :shelf_flushed
  }
}

pub inline fn Record.put(self, edit out: List<u8>) {
  wire.put(edit out, @index * kinds + Int(@event.kind()))
  match @event {
    :allocated(extent, longest) => put_all(edit out, [extent.start, extent.length, longest])
    :freed(extent) => put_all(edit out, [extent.start, extent.length])
    :region_flushed(checkpoint, totals) => {
      checkpoint.put(edit out)
      put_all(edit out, [totals.free, totals.longest, totals.condensed_size])
    }
    :added(entry) => wire.put_bytes(edit out, entry)
    :removed(span) => put_all(edit out, [span.offset, span.size])
    :shelf_flushed(checkpoint, totals) => {
      checkpoint.put(edit out)
      put_all(edit out, [totals.files, totals.live_bytes])
    }
  }
}

pub fn Record.read(edit from: Reader) -> Record {
  head = from.number()
  kind = Kind.all[head % kinds]
  event: Event = match kind {
    :allocated => :allocated(read_extent(edit from), from.number())
    :freed => :freed(read_extent(edit from))
    :region_flushed | :region_flushed_two_copies => {
      checkpoint = Checkpoint.read(edit from, has_second_copy: kind == :region_flushed_two_copies)
      (free, longest) = (from.number(), from.number())
      :region_flushed(checkpoint, RegionTotals { free, longest, condensed_size: from.number() })
    }
    :added => :added(from.sized_bytes())
    :removed => :removed(Span { offset: from.number(), size: from.number() })
    :shelf_flushed | :shelf_flushed_two_copies => {
      checkpoint = Checkpoint.read(edit from, has_second_copy: kind == :shelf_flushed_two_copies)
      :shelf_flushed(checkpoint, ShelfTotals { files: from.number(), live_bytes: from.number() })
    }
  }

  Record { index: head / kinds, event }
}

inline fn put_all<n>(edit out: List<u8>, numbers: [Size; n]) {
  for number in numbers { wire.put(edit out, number) }
}

fn read_extent(edit from: Reader) -> Extent {
  Extent { start: from.number(), length: from.number() }
}

fn Checkpoint.has_second_copy(self) -> Bool { @stored.last.place.second is not none }

fn Checkpoint.put(self, edit out: List<u8>) {
  wire.put(edit out, @stored.last.place.first)
  if @stored.last.place.second is some(second) { wire.put(edit out, second) }
  out.put_le32(@stored.last.checksum)
  put_all(edit out, [@stored.size, @since])
}

fn Checkpoint.read(edit from: Reader, has_second_copy: Bool) -> Checkpoint {
  place = Place { first: from.number(), second: if has_second_copy { from.number() } else { none } }
  last = Link { place, checksum: from.checksum() }
  Checkpoint { stored: Stored { last, size: from.number() }, since: from.number() }
}
