// Mounts devices that older versions wrote. saved/first/ is from the first, untuned version.
// saved/second/ is from the one that added a second copy of the logs. Its other devices were the
// same as the first's. saved/third/ is from the one that checks files by a hash.

import random
import ../../device { Device }
import ../../spacelog { FileSystem }
import ../helpers/checks { are_blank, mount_and_check }
import ../helpers/survey { survey }
import ./image { device_from, listing }

const saved = embed "saved/"

fn saved_devices() -> List<Text> {
  saved.filter_map(((name, _)) => Text(try name.strip_suffix(".image")))
}

fn saved_file(name: Str) -> List<u8> {
  (_, bytes) = saved.first_where(((found, _)) => found == name) else panic("{name} was saved")
  copy bytes
}

test "an older version's device has the files and the free blocks that it found there" {
  name = each(saved_devices())
  with Device = device_from(saved_file("{name}.image")) {
    expect listing().bytes == saved_file("{name}.txt")
    expect mount_and_check().size > 20
  }
}

test "an older version's device can be changed, emptied and filled again" {
  with Device = device_from(saved_file("{each(saved_devices())}.image")) {
    var model = mount_and_check(), files = FileSystem.mount(), rng = random.new(1)
    for name in model.keys() {
      files.delete(name)
      _ = model.swap_remove(name)
      bytes = rng.bytes(rng.below(600))
      {
        files.write("new {name}", bytes)
        model["new {name}"] = bytes
      } catch :full {}

      if rng.chance(0.2) {
        files.commit()
        expect mount_and_check() == model
      }
    }

    files.commit()
    expect mount_and_check() == model and model.size > 20
  }
}

test "an older version's files can be erased" {
  with Device = device_from(saved_file("{each(saved_devices())}.image")) {
    var model = mount_and_check(), files = FileSystem.mount()
    for name, blocks in survey().blocks_of {
      files.erase(name)
      _ = model.swap_remove(name)
      expect are_blank(blocks)
      if model.size % 20 == 0 { expect mount_and_check() == model }
    }

    expect model.is_empty()
  }
}

expect saved_devices().size >= 5
