import random
import ../device { Device }
import ../disk/fixtures { small, small_disk }

with Device = small_disk()

test "the shared log keeps the bytes and the blocks from its start to its end" (seed: u32) {
  var rng = random.new(seed), log = SharedLog.new(small), all = List<u8>()
  var next: Size = 0, in_use = Set<Size>()
  for _ in 0..30 {
    entry = rng.bytes(rng.below(1 << rng.below(11)))
    log.append(5, :added(entry))
    Record { index: 5, event: :added(entry) }.put(edit all)
    if rng.chance(0.4) {
      for block in log.forget_before(rng.between(log.start, log.end())) {
        expect in_use.swap_remove(block)
      }
    }

    targets = List.filled_by(log.full_blocks_in_tail(), i => Size(next + i))
    log.write_blocks(targets)
    in_use.extend(targets)
    next += targets.size

    (reopened, records) = SharedLog.open(log.root())
    expect records == all[log.start..]
    expect Set.of(reopened.blocks()) == in_use
    if rng.chance(0.3) { log = reopened }
  }
}
