import random
import ../device { Device }
import ../simulated { SimulatedDevice }
import ../spacelog { FileSystem, Options }
import ./helpers/checks { Files, mount_and_check, read_all }

with Device = SimulatedDevice.new(2500, block_size: 256)

test "a file system agrees with a Map, and its free space is exact" (seed: u32) {
  var rng = random.new(seed), model = Files()
  region_blocks = [100, 512, 1 << 17][rng.below(3)]
  max_loaded = 1 + rng.below(3)
  var files = FileSystem.format(Options { region_blocks, log_copies: each(1, 2) }, max_loaded)
  for _ in 0..250 {
    name = "photo {rng.below(40)}"
    match rng.below(40) {
      0 => {
        files.commit()
        expect mount_and_check() == model
        files = FileSystem.mount(max_loaded)
      }
      1..=8 => files.commit()
      9..=20 => if model.swap_remove(name) is not none {
        files.delete(name)
      } else {
        expect files.delete(name) fails :not_found
      }
      else => {
        model[name] = rng.bytes(rng.below(1 << rng.below(14)))
        files.write(name, model[name])
      }
    }

    expect files.regions().count(region => region.is_loaded) <= max_loaded
  }

  expect read_all(edit files) == model
  usage = files.audit()
  expect usage.file_blocks == model.values().sum(bytes => max(1, bytes.size.ceil_div(256)))
  expect usage.file_blocks + usage.bookkeeping_blocks + usage.free_blocks == 2500
}
