import random

test "a set of blocks agrees with a Set, near and far" (seed: u32) {
  var rng = random.new(seed), set = BlockSet.new(), plain = Set<Int>()
  base = [0, 64 * near_words - 150, (1 << 40) - 150][rng.below(3)]
  for _ in 0..100 {
    block = base + rng.below(300)
    if rng.chance(0.2) {
      set.add(block)
      plain.add(block)
    } else {
      set.remove(block)
      _ = plain.swap_remove(block)
    }

    (first, count) = (base + rng.below(300), rng.below(1 << rng.below(9)))
    expect set.has_any(first, count) == plain.any(member => first <= member < first + count)
  }
}
