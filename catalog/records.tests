test "a log that removes what it didn't add, or removes it twice, is damaged" {
  expect live_records([4, 7, 7, 2, 9, 1]).count == 1
  log: List<u8> = each([1], [4, 7, 7, 3], [4, 7, 7, 1, 1], [3, 2, 9], [2, 9, 255, 7], [4, 7])
  expect live_records(log) fails :damaged
}
