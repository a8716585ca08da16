import random { Rng }

// Makes names that share any number of bytes at either end, and that overlap themselves.
fn any_name(edit rng: Rng) -> List<u8> {
  var name = List.filled(rng.below(1 << rng.below(9)), u8(rng.below(2)))
  for _ in 0..min(name.size, rng.below(3)) { name[rng.below(name.size)] = u8(rng.below(3)) }
  name
}

fn stored(key: Key) -> List<u8> {
  var bytes = List.filled(max(8, key.size()), u8(0))
  key.store(edit bytes)
  bytes.truncate(key.size())
  bytes
}

// The plain version of a key that's exact.
fn plain_key(sample: [u8], name: [u8]) -> List<u8> {
  zeros = List.filled(16, u8(0))
  front = min(concat([sample, zeros]).common_prefix(name).size, 15)
  back = min(concat([zeros, sample]).common_suffix(name[front..]).size, 15)
  middle = name[front..name.size - back]
  concat([[u8(middle.size), u8(16 * front + back)], middle])
}

test "a key is what the plain version gives, and matches no other name's" (seed: u32) {
  var rng = random.new(seed)
  for _ in 0..50 {
    (sample_name, name, other) = (any_name(edit rng), any_name(edit rng), any_name(edit rng))
    sample = Sample.of(sample_name)
    key = sample.key_for(name)
    plain = plain_key(sample_name, name)
    expect key.is_exact() == (plain.size <= 2 + longest_middle)
    if key.is_exact() { expect stored(key) == plain }

    item = stored(key) + rng.bytes(rng.below(9))
    expect Key.load(item) == key and key.is_at(item)
    expect sample.key_for(other).is_at(item) == (other == name)
  }
}

test "a key leaves out what a name shares with the sample" {
  expect Sample.of("listing-1/front.jpg").key_for("listing-2345/front.jpg").size() == 2 + 4
}
