fn contents_of(edit disk: SimulatedDevice, block: Size, count: Size = 1) -> List<u8> {
  var bytes = List.filled(count * disk.shape.block_size, u8(9))
  with Device = edit disk { expect Device.read(block, edit bytes) is :done }
  bytes
}

test "a read sees earlier writes, and zeros elsewhere" {
  var disk = SimulatedDevice.new(1 << 40, block_size: 2)
  with Device = edit disk {
    expect Device.write(7, [1, 2, 3, 4, 5, 6]) is :done
    expect Device.sync() is :done
    expect Device.write(8, [0, 0]) is :done
  }

  expect contents_of(edit disk, 6, 4) == [0, 0, 1, 2, 0, 0, 5, 6]
  expect disk.traffic == Traffic { blocks_read: 4, blocks_written: 4, syncs: 1 }
}

test "a power cut keeps, loses or tears only what wasn't synced" {
  var outcomes = Set<List<u8>>()
  for seed in 0..50 {
    var disk = SimulatedDevice.new(2, block_size: 2)
    with Device = edit disk {
      expect Device.write(0, [1, 1, 2, 2]) is :done
      expect Device.sync() is :done
      expect Device.write(1, [3, 3]) is :done
    }

    disk.cut_power(seed)
    outcomes.add(contents_of(edit disk, 0, 2))
  }

  expect outcomes.keys().sorted() == [[1, 1, 2, 2], [1, 1, 3, 2], [1, 1, 3, 3]]
}

test "a device that has failed does nothing until its power is restored" {
  var disk = SimulatedDevice.new(1, block_size: 1)
  disk.fail_after(2)
  with Device = edit disk {
    expect Device.write(0, [1]) is :done
    expect Device.sync() is :done
    expect Device.write(0, [2]) is :failed
    expect Device.sync() is :failed
  }

  disk.cut_power(0)
  expect contents_of(edit disk, 0) == [1]
}

test "corrupting a block changes one byte" {
  var disk = SimulatedDevice.new(1, block_size: 3)
  disk.corrupt(0, 1)
  expect contents_of(edit disk, 0) == [0, 255, 0]
}

test "an unreadable block fails each read that covers it, until it's written" {
  with Device = SimulatedDevice.new(4, block_size: 1) {
    var pair = List.filled(2, u8(9))
    Device.make_unreadable(2)
    Device.fail_after(0)
    expect Device.write(2, [1]) is :failed
    Device.cut_power(0)
    expect Device.write(3, [3]) is :done
    expect Device.read(0, edit pair) is :done
    for block in 1..=2 { expect Device.read(block, edit pair) is :failed }

    // Zeros count as a write, although the block is blank already.
    byte = each(u8(0), 1)
    expect Device.write(1, [byte, byte]) is :done
    expect Device.read(2, edit pair) is :done and pair == [byte, 3]
  }
}
