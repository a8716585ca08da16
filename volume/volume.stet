// A mounted file system's logs, and how they're committed together.

import ../catalog/catalog { Catalog }
import ../catalog/shelf { Shelf }
import ../device { Device }
import ../disk/blocks { Link, has_read_intact_copy, is_synced_after_writes }
import ../disk/extent { Extent }
import ../disk/layout { Layout, owner_of }
import ../problem { Problem }
import ../shared/root { OtherCopy, Root }
import ../shared/shared_log { SharedLog }
import ../space/space { MaxLoaded, Space }
import ./replay { replay }
import ./reserve { Reserve }
import ./schedule { Schedule }

pub type Volume {
  pub readonly layout: Layout,
  pub shared: SharedLog,
  pub space: Space,
  pub catalog: Catalog,
  schedule: Schedule,
  reserve: Reserve,
  // The copy of the root that the mount didn't open, with any repair that it's still owed.
  pub other_root: OtherCopy,
  // The blocks of logs that have been written since the last commit.
  new_blocks: List<Link> = [],
  // Where the shared log ended at the last commit.
  pub readonly committed: Size = 0,
}

pub fn Volume.format(layout: Layout, max_loaded: MaxLoaded) -> Volume {
  claim before Volume.flush(_, _) { root.invalidate returned _ }

  reserved = Reserve.new(layout)
  if layout.blocks <= 2 * root.copies + reserved.for_commits + reserved.for_condensing(0) {
    fail Problem.bad_layout("the device is too small for its logs")
  }

  root.invalidate(layout)
  var volume = Volume {
    layout,
    shared: SharedLog.new(layout),
    space: Space.all_free(layout, max_loaded),
    catalog: Catalog.new(layout, List.filled(layout.regions(), Shelf.empty())),
    schedule: Schedule.new(layout, List.filled(layout.logs(), Size(0)), 0),
    reserve: reserved,
    other_root: OtherCopy.for_new_device(),
  }

  roots = volume.space.allocate(edit volume.shared, root.copies)
  if roots[0].start != 0 { panic("an empty device is allocated from its first block") }
  for log in 0..layout.logs() { volume.flush(log) }
  volume.commit()
  volume
}

// This reads the roots and the shared log, and nothing else.
pub fn Volume.mount(max_loaded: MaxLoaded) -> Volume {
  // All that it writes is the repair that the root's other copy is owed.
  claim Device.write.calls.size <= 1
  claim before Device.write(block, bytes) {
    last Root.load returned loaded
      and loaded.other_copy.owed is some(repair)
      and block == loaded.other_copy.block
      and bytes == repair.intact
  }

  // That repair is either made and synced, or isn't urgent and is still owed.
  claim if succeeds {
    last Root.load returned loaded
      and ((not loaded.other_copy.is_urgent() and result.other_root == loaded.other_copy)
        or (Device.write(block: loaded.other_copy.block) returned :done
          and is_synced_after_writes()))
  }

  var loaded = Root.load()
  if loaded.other_copy.is_urgent() { loaded.other_copy.repair() }

  saved = loaded.root
  layout = saved.layout
  if layout.shared_log_blocks < layout.least_shared_log_blocks() { fail Problem.damaged }
  (shared, records) = SharedLog.open(saved)
  state = replay(layout, saved.start, records)
  var volume = Volume {
    layout,
    shared,
    space: Space.new(layout, max_loaded, take state.regions),
    catalog: Catalog.new(layout, take state.shelves),
    schedule: Schedule.new(layout, state.since, saved.end),
    reserve: Reserve.new(layout),
    other_root: take loaded.other_copy,
    committed: saved.end,
  }

  // If the device refuses a repair that can wait, the files can be read, and a change tries again.
  volume.other_root.repair() catch _ {}
  volume
}

pub fn Volume.commit(edit self) {
  claim before Space.release_held(_) { Root.save returned _ }
  claim before Device.write(block, _) { block < root.copies or OtherCopy.repair returned _ }

  // The root is saved only once the logs have been checked, and all that was written is durable.
  claim before Root.save(_, _) { Volume.write_logs returned _ and is_synced_after_writes() }

  // Unless there was nothing new, it saved a root that reaches the shared log's end.
  claim if succeeds { @committed == @shared.end() }
  claim if succeeds and (old @shared).end() != old @committed {
    last Root.save(saved, _) returned _ and saved.end == @shared.end()
  }

  if @shared.end() == @committed { return }
  @other_root.repair()

  @write_logs()
  @shared.root().save(@other_root.block)
  @new_blocks.clear()
  @committed = @shared.end()
  @space.release_held()
}

// Brings the logs up to date on the device, and fails unless each new block is durable and has a
// copy that reads back.
fn Volume.write_logs(edit self) {
  // A read before the sync might only reach a cache.
  claim if succeeds {
    Device.sync returned :done
      and after Device.sync() returned _ {
        Device.write never called and every link in @new_blocks { has_read_intact_copy(link) }
      }
  }

  var found_damage = false
  @write_until_settled() catch :damaged { found_damage = true }
  if not found_damage { blocks.sync() }

  // Damage may have been found in a new block. Then the device has failed, as this will say, and
  // nothing that was committed is damaged.
  blocks.read_back(@layout, @new_blocks)
  if found_damage { fail Problem.damaged }
}

// Each of these steps allocates or frees blocks, which adds records and may call for another pass.
// That dies down quickly, since a block holds far more than the record that it costs.
fn Volume.write_until_settled(edit self) {
  loop {
    end = @shared.end()
    while @schedule.next_due(@shared.end()) is some(log) { @flush(log) }
    @forget_flushed_records()
    @write_full_blocks()
    if @shared.end() == end { break }
  }
}

// How many blocks files and their names can take now.
pub fn Volume.room(self) -> Size {
  claim result == 0 or result + @reserve.for_commits <= @space.free_blocks

  max(0, @spare_blocks() - @reserve.for_condensing(@catalog.live_bytes))
}

// How many blocks condensing can take now.
fn Volume.spare_blocks(self) -> Size { max(0, @space.free_blocks - @reserve.for_commits) }

// How many blocks a condensed log can have now, given that each takes a block for every copy.
fn Volume.spare_log_blocks(self) -> Size {
  claim result == 0 or result * @layout.log_copies + @reserve.for_commits <= @space.free_blocks

  @spare_blocks() / @layout.log_copies
}

// Tries to make room for `blocks`, by releasing those of deleted files, and then by condensing
// wasteful logs before their turns. Returns false if that isn't enough.
pub fn Volume.make_room(edit self, blocks: Int) -> Bool {
  claim if succeeds { result == (blocks <= @room()) }

  // It gives up only when nothing is left to commit or to condense.
  claim if succeeds and not result {
    @committed == @shared.end()
      and (every region in @space.regions { not region.is_wasteful(@layout, @spare_log_blocks()) })
      and (every shelf in @catalog.shelves { not shelf.is_wasteful(@layout, @spare_log_blocks()) })
  }

  if blocks <= @room() { return true }

  @commit()

  // These commits may move waste to a log that has been passed, which calls for another pass. That
  // dies down, since condensing a log adds far fewer records than it removes.
  while blocks > @room() and @has_wasteful_log() {
    for log in 0..@layout.logs() {
      if blocks <= @room() { break }
      if @is_wasteful(log) {
        @flush(log)
        @commit()
      }
    }
  }

  blocks <= @room()
}

fn Volume.has_wasteful_log(self) -> Bool {
  @space.regions.any(region => region.is_wasteful(@layout, @spare_log_blocks()))
    or @catalog.shelves.any(shelf => shelf.is_wasteful(@layout, @spare_log_blocks()))
}

// Allocates a file's blocks, which leaves the whole reserve for commits.
pub fn Volume.allocate(edit self, count: Size) -> List<Extent> {
  proved require 1 <= count <= @room()
  claim if succeeds { @space.free_blocks >= @reserve.for_commits }

  @space.allocate(edit @shared, count)
}

fn Volume.is_wasteful(self, log: Size) -> Bool {
  match owner_of(log) {
    :region(index) => @space.regions[index].is_wasteful(@layout, @spare_log_blocks())
    :shelf(index) => @catalog.shelves[index].is_wasteful(@layout, @spare_log_blocks())
  }
}

// Waiting for much more than this would turn the gradual flushes into one burst.
pub fn Volume.is_due_to_commit(self) -> Bool {
  @shared.end() - @committed >= @layout.shared_log_bytes() / 8
}

fn Volume.flush(edit self, log: Size) {
  @schedule.note_flush(log, @shared.end())
  written = match owner_of(log) {
    :region(index) => @space.flush_region(edit @shared, index, @spare_log_blocks())
    :shelf(index) => @catalog.flush_shelf(edit @shared, edit @space, index, @spare_log_blocks())
  }

  @new_blocks.extend(written)
}

fn Volume.forget_flushed_records(edit self) {
  for place in @shared.forget_before(@schedule.oldest_needed()) {
    @space.free_copies(edit @shared, place)
  }
}

fn Volume.write_full_blocks(edit self) {
  count = @shared.full_blocks_in_tail()
  targets = @space.allocate_for_log(edit @shared, count)
  @new_blocks.extend(@shared.write_blocks(targets))
}
