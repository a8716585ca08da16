import ../disk/fixtures { small, small_disk }

with Device = small_disk()

fn root_at(end: Size) -> Root {
  tail = List.filled(end % 192, u8.wrap(end))
  Root { layout: small, start: 3, end, last: Link { block: 9, checksum: 77 }, tail }
}

test "a root survives damage to either copy, but not to both" {
  expect Root.load() fails :not_formatted
  root_at(100).save(0)
  root_at(500).save(0)
  damaged = each(0, 1)
  Device.corrupt(damaged, each(0, 30, 62, 255))
  expect Root.load() == (root_at(500), damaged)

  Device.corrupt(1 - damaged, 100)
  expect Root.load() fails :damaged
  erase(small)
  expect Root.load() fails :not_formatted
}

test "power cuts during one save after another never bring back an older root" {
  for seed in 0..200 {
    erase(small)
    root_at(10).save(0)
    var end: Size = 10
    for round in 0..4 {
      (_, spare) = Root.load()
      Device.fail_after((seed >> (2 * round)) % 4 + 1)
      is_saved = {
        root_at(end + 150).save(spare)
        true
      } catch _ {
        false
      }

      Device.cut_power(seed + round)

      (root, _) = Root.load()
      expect root == root_at(end + 150) or (not is_saved and root == root_at(end))
      end = root.end
    }
  }
}
