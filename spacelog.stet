// A file system that keeps its free space as logs, so that scattered deletions cost a few appends,
// and only the regions that it's allocating from take memory.
//
//     var disk = SimulatedDevice.new(1_000_000)
//     with Device = edit disk {
//       var files = FileSystem.format()
//       files.write("listing-7/front.jpg", photo)
//       files.commit()
//     }
//
// Every call on a file system has to be made with the same Device.

pub module

import ./catalog/catalog { Catalog, Search }
import ./catalog/entry { Details }
import ./catalog/shelf { Found }
import ./device { Device }
import ./disk/blocks { has_failed_sync }
import ./disk/extent
import ./options { layout_for }
import ./problem
import ./shared/root { OtherCopy, Root }
import ./volume/audit
import ./volume/contents { Writer }
import ./volume/reserve
import ./volume/scrub { SyncFailed }
import ./volume/volume { Volume }
import ./space/free_ranges { FreeRanges }
import ./space/space { Space }

pub type Extent = extent.Extent
pub type Findings = scrub.Findings
pub type Options = options.Options
pub type Problem = problem.Problem
pub type Usage = audit.Usage

// How many regions may have their free ranges in memory at once.
pub type MaxLoaded = space.MaxLoaded

// This is unique because two copies would give out the same blocks.
pub unique type FileSystem {
  volume: Volume,
  writer: Writer,
  // This is set during each change, so it stays set if one fails partway. What's in memory is then
  // unsound, though the device still has the last commit.
  is_stopped: Bool = false,
}
  // A stopped file system stays stopped, and nothing that it has in memory reaches the device.
  claim every pub method {
    if old @is_stopped {
      fails Problem.stopped and @is_stopped and Device.write never called
    }
  }

// Replaces whatever is on the device with an empty file system.
pub fn FileSystem.format(options: Options = Options {}, max_loaded: MaxLoaded = 8) -> FileSystem
    fails Problem uses Device {
  claim before Space.new(_, cap, _) { cap == max_loaded }

  FileSystem.of(Volume.format(layout_for(options, Device.geometry()), max_loaded))
}

// Opens the file system as it was at its last commit.
pub fn FileSystem.mount(max_loaded: MaxLoaded = 8) -> FileSystem fails Problem uses Device {
  claim never uses FreeRanges.new
  claim before Space.new(_, cap, _) { cap == max_loaded }
  claim never uses Device.write except [OtherCopy.repair]

  // A caller may format on hearing this, so only the roots themselves can show it.
  claim if fails Problem.not_formatted { Root.load failed :not_formatted }

  FileSystem.of(Volume.mount(max_loaded))
}

// Creates a file, or replaces the one that has this name, which takes room for both until then.
pub fn FileSystem.write(edit self, name: Str, bytes: [u8]) fails Problem uses Device {
  // Only one function builds a region's free ranges. It keeps to the cap, and counts the load.
  claim never uses FreeRanges.new except [Space.load_for]

  // Until a commit, a power cut would bring a deleted file back, so its blocks can't be reused.
  claim never uses Space.release_held except [Volume.commit]

  // A file's blocks come only from the function that leaves the reserve.
  claim never uses Space.allocate except [Volume.allocate, Volume.make_room, Volume.commit]
  claim if fails and Volume.allocate called { @is_stopped }
  claim before Device.write(block, _) { block < root.copies or OtherCopy.repair returned _ }

  @check_running()
  @volume.other_root.repair()
  count = contents.blocks_for(@volume.layout, bytes.size)
  @make_room(count + reserve.for_name(@volume.layout, name))

  // The catalog's part of memory is on its way to the cache while the bytes are scanned.
  search = @volume.catalog.search(name, :absent)
  file = contents.scan(@volume.layout, bytes)
  replaced = @volume.catalog.find(search)

  @is_stopped = true
  extents = @volume.allocate(count)
  @writer.write(file, extents)
  if replaced is some(found) { @remove(search, found) }
  details = Details { size: bytes.size, checksum: file.checksum, extents }
  @volume.catalog.add(edit @volume.shared, search, details)
  @finish_change()
}

pub fn FileSystem.read(edit self, name: Str) -> List<u8> fails Problem uses Device {
  found = @find(name) else fail Problem.not_found
  contents.read(@volume.layout, found.details)
}

// Returns a file's size in bytes, or none if there's no such file.
pub fn FileSystem.size_of(edit self, name: Str) -> Size? fails Problem uses Device {
  @find(name)?.details.size
}

// Deletes a file. Its blocks can be used again after the next commit.
pub fn FileSystem.delete(edit self, name: Str) fails Problem uses Device {
  claim never uses FreeRanges.new except [Space.load_for]
  claim never uses Space.release_held except [Volume.commit]
  claim if fails and Catalog.remove called { @is_stopped }

  @check_running()
  search = @volume.catalog.search(name)
  found = @volume.catalog.find(search) else fail Problem.not_found

  @is_stopped = true
  @remove(search, found)
  @finish_change()
}

// Deletes a file and writes zeros over its blocks, without reading them. Both are durable when this
// returns, as is every earlier change. If it fails, the file may be gone while its bytes remain.
pub fn FileSystem.erase(edit self, name: Str) fails Problem uses Device {
  claim never uses FreeRanges.new except [Space.load_for]
  claim never uses Space.release_held except [Volume.commit]
  claim never uses Device.read except [Catalog.search, Catalog.find, Volume.commit]
  claim never uses Device.write except [Volume.commit, contents.erase]

  // It zeros just the file that it found, and only once that file's removal is committed.
  claim before contents.erase(layout, extents) {
    layout == old @volume.layout
      and last Catalog.find returned some(file)
      and extents == file.details.extents
      and Catalog.remove(found: file) returned _
      and after Catalog.remove returned _ { Volume.commit returned _ }
  }

  // Nothing is written after the zeros.
  claim before Volume.commit(_) { contents.erase never called }
  claim after Volume.commit(_) returned _ { contents.erase called }
  claim if succeeds { contents.erase returned _ and not @is_stopped }

  claim if Catalog.find returned none { fails Problem.not_found and Device.write never called }
  claim if fails and Catalog.remove called { @is_stopped }
  claim if contents.erase failed { fails Problem.device_failed }

  @check_running()
  search = @volume.catalog.search(name)
  found = @volume.catalog.find(search) else fail Problem.not_found

  // The zeros come after the commit, or a power cut could bring the file back with some of them in
  // it. The commit can't take these blocks for a log, since they're held until it ends.
  @is_stopped = true
  @remove(search, found)
  @volume.commit()
  contents.erase(@volume.layout, found.details.extents)
  @is_stopped = false
}

// Makes every change so far durable. This also happens by itself, whenever enough have built up.
pub fn FileSystem.commit(edit self) fails Problem uses Device {
  claim never uses FreeRanges.new except [Space.load_for]
  claim never uses Space.release_held except [Volume.commit]
  claim @is_stopped == fails
  claim if succeeds { Volume.commit returned _ }

  @check_running()

  @is_stopped = true
  @volume.commit()
  @is_stopped = false
}

// Returns every file's name, in no particular order.
pub fn FileSystem.names(self) -> List<Text> fails Problem uses Device {
  @check_running()
  @volume.catalog.shelves.flat_map(shelf => shelf.entries(@volume.layout).map(entry => entry.name))
}

// How many blocks are left for files. Writing one also needs a few to spare for its name.
pub fn FileSystem.room(self) -> Size { @volume.room() }

// `files` is how many there are. The others count from when the file system was mounted.
pub data Stats {
  files: Size,
  region_loads: Size,
  region_logs_condensed: Size,
  catalog_logs_condensed: Size,
}

pub fn FileSystem.stats(self) -> Stats {
  Stats {
    files: @volume.catalog.files,
    region_loads: @volume.space.loads,
    region_logs_condensed: @volume.space.logs_condensed,
    catalog_logs_condensed: @volume.catalog.logs_condensed,
  }
}

pub data RegionStatus {
  // The summary: exactly how many blocks can be allocated, and the longest run that's known of.
  free_blocks: Size,
  longest_run: Size,
  is_loaded: Bool,
  // Each of these takes a block of the device for every copy.
  log_blocks: Size,
}

// Describes every region, without reading the device.
pub fn FileSystem.regions(self) -> List<RegionStatus> {
  @volume.space.regions.map(region => RegionStatus {
    free_blocks: region.summary.free,
    longest_run: region.summary.longest,
    is_loaded: region.is_loaded(),
    log_blocks: region.log.blocks(@volume.layout),
  })
}

// Replays one region's log, and returns its free blocks in order. This doesn't load the region.
pub fn FileSystem.free_extents(self, region: Size) -> List<Extent> fails Problem uses Device {
  require region < @region_count()

  @check_running()
  first = region * @volume.layout.region_blocks
  runs = @volume.space.regions[region].replay(@volume.layout).runs(:free)
  runs.map(run => Extent { start: first + run.start, length: run.length })
}

pub fn FileSystem.region_count(self) -> Size { @volume.space.regions.size }

// Replays every log, and fails with :damaged unless that gives exactly the blocks which no file or
// bookkeeping uses. This takes a bit of memory for each block, and doesn't read the files' bytes.
pub fn FileSystem.audit(self) -> Usage fails Problem uses Device {
  claim never uses Device.write

  @check_running()
  audit.audit(@volume)
}

// Reads every copy of the root and of the logs, and every file, and writes the intact copy over
// each bad one. This commits nothing. It fails only if no root is intact, or if a sync fails, which
// stops the file system.
pub fn FileSystem.scrub(edit self) -> Findings fails Problem uses Device {
  claim never uses Device.write except [scrub.scrub]
  claim never uses Root.save
  claim never uses FreeRanges.new
  claim identical(@volume, old @volume)

  // A dead device is never reported as damage.
  claim @is_stopped == (old @is_stopped or has_failed_sync())
  claim if has_failed_sync() { fails Problem.device_failed }

  @check_running()
  scrub.scrub(@volume) catch SyncFailed(_) {
    @is_stopped = true
    fail Problem.device_failed
  }
}

internal fn FileSystem.of(take volume: Volume) -> FileSystem {
  FileSystem { writer: Writer.new(volume.layout), volume }
}

fn FileSystem.check_running(self) {
  if @is_stopped { fail Problem.stopped }
}

fn FileSystem.make_room(edit self, blocks: Int) {
  claim if succeeds { blocks <= @volume.room() }
  claim if Volume.make_room failed { @is_stopped }

  @is_stopped = true
  has_room = @volume.make_room(blocks)
  @is_stopped = false
  if not has_room { fail Problem.full }
}

fn FileSystem.finish_change(edit self) {
  if @volume.is_due_to_commit() { @volume.commit() }
  @is_stopped = false
}

fn FileSystem.find(edit self, name: Str) -> Found? {
  @check_running()
  search = @volume.catalog.search(name)
  @volume.catalog.find(search)
}

fn FileSystem.remove(edit self, search: Search, found: Found) {
  claim if succeeds { Catalog.remove(found: found) returned _ }

  @volume.catalog.remove(edit @volume.shared, search, found)
  for piece in found.details.extents { @volume.space.free(edit @volume.shared, piece) }
}
