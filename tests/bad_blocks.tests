// Devices with a free block that's bad, which a commit may take for a log.

import ../device { Device }
import ../spacelog { FileSystem, Findings, Options }
import ./checks { read_all }
import ./photos { blank_disk, photo, survey }
import ./worn { WornDevice }

with Device = WornDevice { disk: blank_disk() }

fn store_small_files(count: Int, log_copies: Int) -> FileSystem {
  var files = FileSystem.format(Options { log_copies })
  for number in 0..count { files.write("p{number}", photo(number)) }
  files.commit()
  files
}

test "deleting the file that a scrub names loses no other" {
  set_time_limit(120s)
  (count, log_copies) = (each(1000..1100), each(1, 2))
  var files = store_small_files(count, log_copies), deleted = 0
  bad = survey().blocks_of["p0"][0]
  Device.unreadable[bad] = :even_if_written
  expect files.scrub() == Findings { damaged_files: ["p0"] }
  {
    for end in [1, 21] {
      for number in deleted..end { files.delete("p{number}") }
      files.commit()
      deleted = end
    }
  } catch :device_failed {
    expect log_copies == 1
  }

  files = FileSystem.mount()
  if deleted == 0 and files.size_of("p0") is not none { files.delete("p0") }
  found = read_all(edit files)
  for number in 0..count {
    if number < deleted {
      expect not found.has("p{number}")
    } else if number > 20 or found.has("p{number}") {
      expect found.get("p{number}") == photo(number)
    }
  }
}
