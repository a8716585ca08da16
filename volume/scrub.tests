import ../disk/fixtures { read_blocks, small, small_disk }

with Device = small_disk()

test "a chain is mended from its newest block back to one that has no intact copy" {
  var last = Link {}, findings = Findings {}
  for first in 2..6 {
    last = blocks.write_linked(small, Place { first, second: first + 20 }, last, "records")
  }

  for block in [2, 3, 23, 5] { Device.corrupt(block, 70) }
  Device.make_unreadable(24)
  expect findings.mend_chain(small, last, 4) fails Problem.damaged
  expect findings == Findings { repaired: [5, 24] }
  expect read_blocks(5) == read_blocks(25)
    and read_blocks(24) == read_blocks(4)
    and read_blocks(2) != read_blocks(22)
}

test "a root from an older commit is a bad copy, and is never the one that's kept" {
  var volume = Volume.format(small, 1)
  older = read_blocks(0)
  _ = volume.space.allocate(edit volume.shared, 1)
  volume.commit()
  newer = read_blocks(0)

  stale = each(0, 1)
  blocks.write(stale, older)
  expect scrub(volume) == Findings { repaired: [stale] }
  expect read_blocks(0) == newer and read_blocks(1) == newer

  blocks.write(stale, older)
  Device.make_unreadable(1 - stale)
  written = Device.traffic.blocks_written
  expect scrub(volume) fails Problem.device_failed
  expect Device.traffic.blocks_written == written
}
