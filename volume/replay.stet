// Startup. The shared log alone gives every summary, and the changes that each log is still
// missing.

import ../catalog/shelf { Shelf }
import ../disk/layout { Layout, LogOwner }
import ../disk/log { Log }
import ../disk/wire { Reader }
import ../problem { Problem }
import ../shared/record { Checkpoint, Record }
import ../space/region { Region }

// `since` has each log's newest checkpoint's position, by the log's number.
pub data Replayed { regions: List<Region>, shelves: List<Shelf>, since: List<Size> }

// No real logs come near this many bytes. It's a quarter of what a Size holds, which leaves room to
// go on appending, and to double an offset as a shelf's records do.
const most_bytes = 1 << 54

// `records` is the shared log from position `start` on.
pub fn replay(layout: Layout, start: Size, records: [u8]) -> Replayed {
  claim if fails { fails Problem.damaged }

  if start > most_bytes { fail Problem.damaged }
  var state = restore_checkpoints(layout, start, records), reader = Reader.new(records)
  while not reader.is_done() {
    position = start + reader.at
    record = Record.read(edit reader)
    if position < state.since[record.owner().log()] { continue }
    match record.event {
      :allocated(extent, longest) => state.regions[record.index].redo_allocate(extent, longest)
      :freed(extent) => state.regions[record.index].redo_free(extent)
      :added(entry) => state.shelves[record.index].record_addition(entry)
      :removed(span) => state.shelves[record.index].record_removal(span)
      :region_flushed(_, _) | :shelf_flushed(_, _) => {}
    }
  }

  state
}

fn restore_checkpoints(layout: Layout, start: Size, records: [u8]) -> Replayed {
  newest = newest_checkpoints(layout, records)
  var state = Replayed { regions: [], shelves: [], since: List.filled(layout.logs(), Size(0)) }
  var stored_bytes = 0
  for index in 0..layout.regions() {
    for owner in [LogOwner.region(index), :shelf(index)] {
      found = state.restore(layout, index, newest[owner.log()])
      stored_bytes += found.stored.size
      if stored_bytes > most_bytes { fail Problem.damaged }
      if not (start <= found.since <= start + records.size) { fail Problem.damaged }
      state.since[owner.log()] = found.since
    }
  }

  state
}

// Adds a region or a shelf as its last flush left it, and returns that flush's checkpoint.
fn Replayed.restore(edit self, layout: Layout, index: Size, flush: Record?) -> Checkpoint {
  match flush?.event {
    some(:region_flushed(checkpoint, totals)) => {
      blocks = layout.blocks_in_region(index)
      @regions.push(Region.restore(blocks, Log.new(checkpoint.stored), totals))
      checkpoint
    }
    some(:shelf_flushed(checkpoint, totals)) => {
      if not (totals.files <= totals.live_bytes <= checkpoint.stored.size) { fail Problem.damaged }
      @shelves.push(Shelf.new(Log.new(checkpoint.stored), totals))
      checkpoint
    }
    else => fail Problem.damaged
  }
}

// Returns the record of each log's last flush, by the log's number.
fn newest_checkpoints(layout: Layout, records: [u8]) -> List<Record?> {
  // Every log has a checkpoint, so this is checked before making room for them.
  if layout.logs() > records.size { fail Problem.damaged }
  var newest = List<Record?>.filled(layout.logs(), none), reader = Reader.new(records)
  while not reader.is_done() {
    record = Record.read(edit reader)
    if record.index >= layout.regions() { fail Problem.damaged }
    if record.event is :region_flushed(_, _) | :shelf_flushed(_, _) {
      newest[record.owner().log()] = record
    }
  }

  newest
}
