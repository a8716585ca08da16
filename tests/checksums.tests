// Files that carry checksums of their own, on a device that says a write is done and drops it.

import crc
import random { Rng }
import xxh
import ../device { Device }
import ../spacelog { FileSystem, Findings, Options }
import ./helpers/devices { WornDevice }
import ./helpers/photos { blank_disk }
import ./helpers/survey { survey }

with Device = WornDevice { disk: blank_disk() }

type Seal = nothing | crc32c | crc32 | crc64 | xxh32 | xxh64 | half_of_xxh64

fn sealed(bytes: [u8], seal: Seal) -> List<u8> {
  var record = copy bytes
  match seal {
    :nothing => {}
    :crc32c => record.put_le32(crc.crc32c(0, bytes))
    :crc32 => record.put_le32(crc.crc32(0, bytes))
    :crc64 => record.put_le64(crc.crc64(0, bytes))
    :xxh32 => record.put_le32(xxh.xxh32(bytes))
    :xxh64 => record.put_le64(xxh.xxh64(bytes))
    :half_of_xxh64 => record.put_le32(u32.wrap(xxh.xxh64(bytes)))
  }

  record
}

test "a record that ends with its own CRC-32C isn't taken for another that was deleted" {
  var files = FileSystem.format(Options { region_blocks: 1000, log_copies: each(1, 2) }, 1)
  times = each(1, 3)
  files.write("alice", List.filled(times, sealed("alice owes 100", :crc32c)).join([]))
  files.commit()
  blocks = survey().blocks_of["alice"]
  files.delete("alice")
  files.commit()

  Device.spoil(blocks[0], :drops_writes)
  files.write("bobby", List.filled(times, sealed("bobby owes 999", :crc32c)).join([]))
  files.commit()
  expect survey().blocks_of["bobby"] == blocks
  files = FileSystem.mount(1)
  expect files.read("bobby") fails :damaged
  expect files.scrub() == Findings { damaged_files: ["bobby"] }
}

// Each record starts with some zeros, and may have nothing else.
fn records(edit rng: Rng, sizes: [Size], seal: Seal) -> List<u8> {
  var bytes = List<u8>()
  for size in sizes {
    zeros = [0, rng.below(size + 1), size][rng.below(3)]
    bytes.extend(sealed(List.filled(zeros, u8(0)) + rng.bytes(size - zeros), seal))
  }

  bytes
}

test "whatever checksums a file carries, dropped writes never read as other bytes" (seed: u32) {
  var rng = random.new(seed), files = FileSystem.format()
  seal = each(Seal.all)
  sizes = List.filled_by(1 + rng.below(4), _ => Size(rng.below(1 << rng.below(12))))
  (stale, wanted) = (records(edit rng, sizes, seal), records(edit rng, sizes, seal))
  files.write("stale", stale)
  files.commit()
  blocks = survey().blocks_of["stale"]
  files.delete("stale")
  files.commit()

  var held = copy wanted
  for at, block in blocks {
    if rng.chance(0.3) { continue }
    Device.spoil(block, :drops_writes)
    (from, to) = (at * 512, min((at + 1) * 512, held.size))
    held[from..to].copy_from(stale[from..to])
  }

  files.write("wanted", wanted)
  files.commit()
  expect survey().blocks_of["wanted"] == blocks
  files = FileSystem.mount()
  if held == wanted {
    expect files.read("wanted") == wanted and files.scrub() == Findings {}
  } else {
    expect files.read("wanted") fails :damaged
    expect files.scrub() == Findings { damaged_files: ["wanted"] }
  }
}
