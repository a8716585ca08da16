import ./fixtures { small, small_disk }

with Device = small_disk()

type State = intact | wrong_byte | unreadable

test "a chain is read from either copy of a block, and fails by what became of both" {
  older = write_linked(small, Place { first: 40, second: 2 }, Link {}, "older")
  newer = write_linked(small, Place { first: 3, second: 41 }, older, "newer")
  whole = read_chain(small, newer, 2, 0)
  expect whole.links == [older, newer] and Device.traffic.blocks_read == 2

  states = [each(State.all), each(State.all)]
  for at, block in each(older, newer).place.blocks() {
    match states[at] {
      :intact => {}
      :wrong_byte => Device.corrupt(block, 15)
      :unreadable => Device.make_unreadable(block)
    }
  }

  if states.has(:intact) {
    expect read_chain(small, newer, 2, 0) == whole
  } else if states.has(:unreadable) {
    expect read_chain(small, newer, 2, 0) fails :device_failed
  } else {
    expect read_chain(small, newer, 2, 0) fails :damaged
  }

  expect Device.traffic.blocks_written == 4
}

test "a link to a copy that's outside the device is damage" {
  link = write_linked(small, Place { first: 2, second: 40 }, Link {}, "")
  place = each(Place { first: small.blocks, second: 40 }, Place { first: 2, second: small.blocks })
  expect read_linked(small, Link { ..link, place }) fails :damaged
}
