// Makes the changes that cost the most bookkeeping on a full device, and measures how near they
// come to using up the reserve.

import ../device { Device }
import ../options { layout_for }
import ../simulated { SimulatedDevice }
import ../spacelog { FileSystem, Options }
import ../volume/reserve { Reserve }
import ./helpers/checks { mount_and_check }

// Passes every call on, and counts down the free blocks, since each that's written was allocated,
// apart from the roots. It ignores those that are released, so it may count too few.
type Gauge { free: Int = 0, fewest_free: Int = 1 << 40 }

Gauge is Device {
  fn write(edit self, block: Size, bytes: [u8]) -> Device.write {
    if block >= 2 { @free -= bytes.size / 256 }
    @fewest_free = min(@fewest_free, @free)
    Device.write(block, bytes)
  }

  forward geometry, read, sync
}

type Run { files: FileSystem, gauge: Gauge = Gauge {}, names: List<Text> = [] }

type Change = write(Text, Size) | delete(Text) | commit

// Returns false if a write is refused.
fn Run.make(edit self, change: Change) -> ignorable Bool {
  @gauge.free = @files.regions().sum(region => Int(region.free_blocks))
  with Device = edit @gauge {
    match change {
      :write(name, blocks) => {
        @files.write(name, List.filled(256 * blocks, u8(0))) catch :full { return false }
        @names.push(name)
      }
      :delete(name) => @files.delete(name)
      :commit => @files.commit()
    }
  }

  true
}

fn Run.fill(edit self, prefix: Str) {
  while @make(:write("{prefix}{@names.size}", 1)) {}
}

fn Run.delete_where(edit self, goes: fn(Int) -> Bool, commits_each: Bool) {
  for at, name in @names.take() {
    if goes(at) {
      @make(:delete(name))
      if commits_each { @make(:commit) }
    } else {
      @names.push(name)
    }
  }
}

// Expects more than three quarters of the reserve to be left at every moment.
fn make_costly_changes(options: Options, commits_each: Bool) {
  var run = Run { files: FileSystem.format(options, 1) }
  for_name = 3 * options.log_copies

  // One file takes every other block, so it has as many records as a file can.
  run.fill("")
  run.delete_where(at => at % 2 == 0, commits_each)
  run.make(:commit)
  expect run.make(:write("pieces", run.files.room() - for_name))
  run.fill("more ")

  // Another takes the blocks in between, while the catalog is too small to add to the reserve.
  pieces = run.names.find("pieces") else panic("it was written")
  run.delete_where(at => at != pieces, commits_each)
  expect not run.make(:write("too large", Device.geometry().blocks))
  expect run.make(:write("more pieces", run.files.room() - for_name))
  run.delete_where(_ => true, commits_each)

  // Names take most of the room, so a shelf's log is as long as can be when it's condensed.
  run.fill("long".repeat(300))
  run.delete_where(at => at % 3 > 0, commits_each)
  run.fill("again ")
  run.delete_where(_ => true, commits_each)
  run.make(:commit)

  reserve = Reserve.new(layout_for(options, Device.geometry())).for_commits
  expect run.gauge.fewest_free > reserve * 3 / 4
  expect mount_and_check().is_empty()
}

test "the costliest changes on a full device leave most of the reserve" {
  set_time_limit(120s)
  log_copies = each(1, 2)

  // With two copies, the reserve would take nearly all of a device with the smallest regions.
  var options = Options { region_blocks: log_copies * each(64, 700, 1 << 17), log_copies }
  with Device = SimulatedDevice.new(log_copies * each(300, 1200, 6000), block_size: 256) {
    // The shared log is as short as it can be, or holds many changes for one commit to move.
    least = layout_for(options, Device.geometry()).least_shared_log_blocks()
    options.shared_log_blocks = least + each(0, Device.geometry().blocks / 30 / log_copies)
    make_costly_changes(options, commits_each: each(false, true))
  }
}

test "so they do on a device that's large enough for a file's pieces to cost the most" {
  set_time_limit(120s)
  with Device = SimulatedDevice.new(60_000, block_size: 256) {
    make_costly_changes(
      Options { region_blocks: 6000, log_copies: each(1, 2) },
      commits_each: false,
    )
  }
}
