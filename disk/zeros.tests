test "the first and the last byte that aren't zero are found, wherever they are" {
  size = each(0, 1, 31, 32, 33, 1023, 1024, 1025, 2048, 2100)
  var bytes = List.filled(size, u8(0))
  expect leading(bytes) == size and trailing(bytes) == size
  for at in reverse 0..size {
    bytes[at] = u8(1) << (at % 8)
    expect leading(bytes) == at
    expect trailing(bytes.reversed()) == at
    if at % 3 > 0 { bytes[at] = 0 }
  }
}
