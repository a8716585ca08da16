import random
import ../device { Device }
import ./fixtures { flush_at, small, small_disk }

with Device = small_disk()

type Batches = List<u8> where it.size <= 20

test "a log reads back what was appended, and fills its blocks" (batches: Batches) {
  var log = Log.new(), all = List<u8>(), next: Size = 0, dropped = 0, rng = random.new(1)
  for batch in batches {
    records = rng.bytes(3 * Int(batch))
    log.waiting.extend(records)
    all.extend(records)
    expect log.read(small).bytes == all

    plan = log.plan_append(small)
    dropped += plan.dropped.size
    flush_at(edit log, plan, edit next)
    expect log.waiting.is_empty() and log.read(small).bytes == all
  }

  expect next - dropped == all.size.ceil_div(192)
}

test "records that arrive during a flush wait for the next one" {
  var log = Log.new(), next: Size = 0
  log.waiting.extend("early")
  plan = log.plan_append(small)
  log.waiting.extend(" late")
  flush_at(edit log, plan, edit next)
  expect log.stored.size == 5 and log.read(small).bytes == "early late".bytes
}

test "damage to any block of a log is noticed" {
  var log = Log.new(), next: Size = 0
  log.waiting.grow_by(500, 7)
  flush_at(edit log, log.plan_append(small), edit next)
  Device.corrupt(each(0, 1, 2), each(0, 11, 64, 255))
  expect log.read(small) fails :damaged
}
