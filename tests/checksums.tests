// Files that carry checksums of their own, on a device that says a write is done and drops it.

import crc
import ../device { Device }
import ../spacelog { FileSystem, Findings, Options }
import ./photos { blank_disk, survey }
import ./worn { WornDevice }

with Device = WornDevice { disk: blank_disk() }

fn with_crc32c(bytes: [u8]) -> List<u8> { concat([bytes, crc.crc32c(0, bytes).le_bytes()]) }

test "a record that ends with its own CRC-32C isn't taken for another that was deleted" {
  var files = FileSystem.format(Options { region_blocks: 1000, log_copies: each(1, 2) }, 1)
  times = each(1, 3)
  files.write("alice", List.filled(times, with_crc32c("alice owes 100")).join([]))
  files.commit()
  blocks = survey().blocks_of["alice"]
  files.delete("alice")
  files.commit()

  Device.flaws[blocks[0]] = :drops_writes
  files.write("bobby", List.filled(times, with_crc32c("bobby owes 999")).join([]))
  files.commit()
  expect survey().blocks_of["bobby"] == blocks
  files = FileSystem.mount(1)
  expect files.read("bobby") fails :damaged
  expect files.scrub() == Findings { damaged_files: ["bobby"] }
}
