import random
import ../device { Device }
import ../disk/fixtures { small, small_disk }

with Device = small_disk()

test "the shared log keeps the bytes and the blocks from its start to its end" (seed: u32) {
  var rng = random.new(seed), log = SharedLog.new(small), all = List<u8>()
  has_two_copies = rng.chance(0.5)
  var next: Size = 0, in_use = Set<Place>()
  for _ in 0..30 {
    entry = rng.bytes(rng.below(1 << rng.below(11)))
    log.append(5, :added(entry))
    Record { index: 5, event: :added(entry) }.put(edit all)
    if rng.chance(0.4) {
      for place in log.forget_before(rng.between(log.start, log.end())) {
        expect in_use.swap_remove(place)
      }
    }

    targets = List.filled_by(log.full_blocks_in_tail(), i => Place {
      first: next + i,
      second: if has_two_copies { next + i + 500 } else { none },
    })

    _ = log.write_blocks(targets)
    in_use.extend(targets)
    next += targets.size

    (reopened, records) = SharedLog.open(log.root())
    expect records == all[log.start..]
    expect Set.of(reopened.places()) == in_use
    if rng.chance(0.3) { log = reopened }
  }
}
