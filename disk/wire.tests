test "a number of any width is stored as it's put, in as many bytes as `size_of` says" {
  number = (1 << each(0..=56)) - each(0, 1)
  var appended = List<u8>(), stored = List.filled(size_of(number), u8(0))
  put(edit appended, number)
  store(edit stored, number)
  expect stored == appended
}
