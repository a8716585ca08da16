import random

test "an index agrees with a list, even when hashes collide" (seed: u32) {
  var rng = random.new(seed), index = NameIndex.with_room_for(rng.below(20))
  hashes = [u64(0), u64.max_value(), 1 << 40, 9 << 40, 17 << 40, 6 << 40]
  var plain = List<(u64, Size)>()
  for offset in 0..200 {
    if rng.chance(0.4) and not plain.is_empty() {
      (hash, removed) = plain.swap_remove(rng.below(plain.size))
      index.remove(hash, removed)
    } else {
      hash = hashes[rng.below(hashes.size)]
      index.add(hash, offset)
      plain.push((hash, offset))
    }

    sought = hashes[rng.below(hashes.size)]
    expected = plain.filter(pair => pair.0 == sought).map(pair => pair.1)
    expect index.candidates(sought).sorted() == expected.sorted()
  }
}
