test "records read back as they were written" (
  index: u32,
  extent: Extent,
  longest: Size,
  checkpoint: Checkpoint,
  region: RegionTotals,
  shelf: ShelfTotals,
  span: Span,
  entry: [u8],
) {
  events: List<Event> = [
    :allocated(extent, longest),
    :freed(extent),
    :region_flushed(checkpoint, region),
    :added(entry),
    :removed(span),
    :shelf_flushed(checkpoint, shelf),
  ]

  var bytes = List<u8>()
  for event in events { Record { index, event }.put(edit bytes) }
  var reader = Reader.new(bytes)
  for event in events { expect Record.read(edit reader) == Record { index, event } }
  expect reader.is_done()
}

test "a record that's cut short is damaged" {
  bytes: List<u8> = each([], [0, 1], [3, 2, 0], [2, 0, 0], [7])
  var reader = Reader.new(bytes)
  expect Record.read(edit reader) fails :damaged
}

// Every number that a record can start with has a kind.
expect Kind.all.size == kinds
