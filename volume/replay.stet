// Startup. The shared log alone gives every summary, and the changes that each log is still
// missing.

import ../catalog/shelf { Shelf }
import ../disk/layout { Layout }
import ../disk/log { Log }
import ../disk/wire { Reader }
import ../problem { Problem }
import ../shared/record { Record }
import ../space/region { Region }

// `since` has each log's newest checkpoint's position, by the log's number.
pub data Replayed { regions: List<Region>, shelves: List<Shelf>, since: List<Size> }

// No real logs come near this many bytes. It's a quarter of what a Size holds, which leaves room to
// go on appending, and to double an offset as a shelf's records do.
const most_bytes = 1 << 54

// `records` is the shared log from position `start` on.
pub fn replay(layout: Layout, start: Size, records: [u8]) -> Replayed {
  claim if fails { fails Problem.damaged }

  if start > most_bytes { fail Problem.damaged }
  var state = restore_checkpoints(layout, start, records), reader = Reader.new(records)
  while not reader.is_done() {
    position = start + reader.at
    record = Record.read(edit reader)
    if position < state.since[log_of(record)] { continue }
    match record.event {
      :allocated(extent, longest) => state.regions[record.index].redo_allocate(extent, longest)
      :freed(extent) => state.regions[record.index].redo_free(extent)
      :added(entry) => state.shelves[record.index].record_addition(entry)
      :removed(span) => state.shelves[record.index].record_removal(span)
      :region_flushed(_, _) | :shelf_flushed(_, _) => {}
    }
  }

  state
}

fn log_of(record: Record) -> Int {
  match record.event {
    :allocated(_, _) | :freed(_) | :region_flushed(_, _) => 2 * record.index
    :added(_) | :removed(_) | :shelf_flushed(_, _) => 2 * record.index + 1
  }
}

fn restore_checkpoints(layout: Layout, start: Size, records: [u8]) -> Replayed {
  var state = Replayed { regions: [], shelves: [], since: [] }, stored_bytes = 0
  for newest in newest_checkpoints(layout, records) {
    found = match newest?.event {
      some(:region_flushed(checkpoint, totals)) => {
        blocks = layout.blocks_in_region(state.regions.size)
        state.regions.push(Region.restore(blocks, Log.new(checkpoint.stored), totals))
        checkpoint
      }
      some(:shelf_flushed(checkpoint, totals)) => {
        if not (totals.files <= totals.live_bytes <= checkpoint.stored.size) {
          fail Problem.damaged
        }

        state.shelves.push(Shelf.new(Log.new(checkpoint.stored), totals))
        checkpoint
      }
      else => fail Problem.damaged
    }

    stored_bytes += found.stored.size
    if stored_bytes > most_bytes { fail Problem.damaged }
    if not (start <= found.since <= start + records.size) { fail Problem.damaged }
    state.since.push(found.since)
  }

  state
}

fn newest_checkpoints(layout: Layout, records: [u8]) -> List<Record?> {
  // Every log has a checkpoint, so this is checked before making room for them.
  if layout.logs() > records.size { fail Problem.damaged }
  var newest = List<Record?>.filled(layout.logs(), none), reader = Reader.new(records)
  while not reader.is_done() {
    record = Record.read(edit reader)
    if record.index >= layout.regions() { fail Problem.damaged }
    if record.event is :region_flushed(_, _) | :shelf_flushed(_, _) {
      newest[log_of(record)] = record
    }
  }

  newest
}
