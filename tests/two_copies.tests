// Devices that have two copies of their logs, and aren't scrubbed.

import ../device { Device }
import ../disk/extent { Extent }
import ../spacelog { FileSystem }
import ./helpers/checks { read_all }
import ./helpers/devices { WornDevice, curable_faults }
import ./helpers/photos { disk_with_photos, photos_left }
import ./helpers/survey { survey }

fn free_blocks(files: FileSystem) -> List<List<Extent>> {
  List.filled_by(files.region_count(), region => files.free_extents(region))
}

test "one bad block of any log changes no answer, and every file can still be deleted" {
  var intact = disk_with_photos()
  (found, free, usage) = with Device = edit intact {
    files = FileSystem.mount(1)
    (survey(), free_blocks(files), files.audit())
  }

  expect not found.shared_log.is_empty()
  expect found.regions.any(log => not log.is_empty())
    and found.shelves.any(log => not log.is_empty())
  expect usage.bookkeeping_blocks == 2 + found.log_blocks().size

  (damage, expected) = (each(curable_faults), photos_left())
  for block in found.log_blocks() {
    with Device = WornDevice { disk: intact } {
      Device.spoil(block, damage)
      var files = FileSystem.mount(1)
      expect read_all(edit files) == expected
      expect free_blocks(files) == free and files.audit() == usage
      expect Device.written.is_empty()

      for name, _ in expected { files.delete(name) }
      files.commit()
      expect FileSystem.mount(1).audit().file_blocks == 0
    }
  }
}

test "only a scrub reads a second copy while the first is intact" {
  var disk = disk_with_photos()
  found = with Device = edit disk { survey() }
  with Device = edit disk {
    before = Device.traffic.blocks_read
    files = FileSystem.mount(1)
    expect Device.traffic.blocks_read == before + 2 + found.shared_log.size

    mounted = Device.traffic.blocks_read
    _ = (files.names(), free_blocks(files))
    own_logs = found.regions + found.shelves
    expect Device.traffic.blocks_read == mounted + own_logs.sum(log => log.size)
  }
}

test "a mount fails by what became of both copies of a block of the shared log"
    with Device = WornDevice { disk: disk_with_photos() } {
  damages = [each(curable_faults), each(curable_faults)]
  for at, block in survey().shared_log[0].blocks() { Device.spoil(block, damages[at]) }
  if damages.has(:unreadable) {
    expect FileSystem.mount() fails :device_failed
  } else {
    expect FileSystem.mount() fails :damaged
  }
}
