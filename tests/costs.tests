import random
import ../device { Device }
import ../simulated { SimulatedDevice }
import ../spacelog { FileSystem, Options }
import ./helpers/checks { mount_and_check }

with Device = SimulatedDevice.new(1 << 16)

const sixteen_regions = Options { region_blocks: 4096 }

// Fills most of the device, and returns the files' names in a random order.
fn write_photos(edit files: FileSystem) -> List<Text> {
  var names = List.filled_by(12_000, number => "listing-{number}.jpg"), rng = random.new(1)
  photo = List.filled(4 * 4096, u8(0))
  for name in names { files.write(name, photo) }
  files.commit()
  rng.shuffle(edit names)
  names
}

fn blocks_read_by_mount() -> Int {
  before = Device.traffic.blocks_read
  _ = FileSystem.mount()
  Device.traffic.blocks_read - before
}

test "scattered deletions take few writes, spread evenly, and don't load their regions" {
  log_copies = each(1, 2)
  var files = FileSystem.format(Options { ..sixteen_regions, log_copies })
  names = write_photos(edit files)
  files = FileSystem.mount()

  start = Device.traffic.blocks_written
  for batch in names[..10_000].chunks(200) {
    before = Device.traffic.blocks_written
    for name in batch { files.delete(name) }
    files.commit()

    // Bitmaps would take a write for each of the 16 regions, and more for the files' entries.
    expect Device.traffic.blocks_written - before <= 15 * log_copies
    expect blocks_read_by_mount() <= 16 + 2
  }

  expect Device.traffic.blocks_written - start < 10_000 / 25 * log_copies

  // The logs' own blocks have to come from somewhere.
  expect files.regions().count(region => region.is_loaded) == 1
  expect files.names().sorted() == names[10_000..].sorted()
}

test "once a shelf has been searched, only a long entry is read from the device again" {
  var files = FileSystem.format()
  long_name = "n".repeat(200)
  for name in ["a", "b", long_name] { files.write(name, "photo") }

  // Enough other changes give the shelf its turn to be flushed.
  for number in 0..2000 { files.write("listing-{number}.jpg", "") }
  files.commit()
  files = FileSystem.mount()
  expect files.size_of("c") is none

  before = Device.traffic.blocks_read
  expect files.size_of("a") == 5
  files.delete("b")
  expect Device.traffic.blocks_read == before
  expect files.size_of(long_name) == 5 and Device.traffic.blocks_read == before + 1
}

test "a commit of one deletion usually writes only the roots" {
  var files = FileSystem.format(sixteen_regions)
  names = write_photos(edit files)
  start = Device.traffic.blocks_written
  for name in names[..1000] {
    files.delete(name)
    files.commit()
  }

  expect Device.traffic.blocks_written - start < 2 * 1000 + 30
  start_again = Device.traffic
  files.commit()
  expect Device.traffic == start_again
}

test "startup keeps to its limit, even after a change that's larger than the shared log" {
  with Device = SimulatedDevice.new(4000, block_size: 256) {
    var files = FileSystem.format(Options {
      region_blocks: 1000,
      shared_log_blocks: 11,
      log_copies: each(1, 2),
    })

    for size in [10, 20_000, 10, 3000, 2100] {
      name = "n".repeat(size)
      files.write(name, "photo")
      files.commit()
      expect blocks_read_by_mount() <= 11 + 2
      expect mount_and_check().get(name) == "photo".bytes
    }
  }
}

test "the logs don't grow with the number of changes" {
  log_copies = each(1, 2)
  with Device = SimulatedDevice.new(4000, block_size: 256) {
    var files = FileSystem.format(Options { region_blocks: 1000, log_copies }), rng = random.new(1)
    for _ in 0..20_000 { files.write("{rng.below(300)}", rng.bytes(rng.below(1500))) }
    files.commit()

    // The 300 entries alone take about 25 blocks, and the shared log up to 16.
    expect files.audit().bookkeeping_blocks < 100 * log_copies
    expect files.stats().region_logs_condensed > 0 and files.stats().catalog_logs_condensed > 0
    expect mount_and_check().size == files.stats().files == 300
  }
}
