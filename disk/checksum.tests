test "skipping zeros gives the checksum that reading them does" (zeros: u16, rest: [u8]) {
  bytes = concat([List.filled(zeros, u8(0)), rest])
  expect after_zeros(bytes, zeros) == crc.crc32c(0, bytes)
  expect after_zeros(bytes, zeros / 3) == crc.crc32c(0, bytes)
}

test "so does skipping a number of zeros that has any number of digits" {
  count = each(0, 1, 255, 256, 257, 65_535, 65_536, 0x12_3456, 0x100_0001)
  expect of_zeros(count) == crc.crc32c(0, List.filled(count, u8(0)))
}
