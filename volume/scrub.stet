// Reads all that a file system has on the device, and repairs each bad copy of its bookkeeping.

import ../device { Device }
import ../disk/blocks {
  Link, Place, has_failed_read, has_failed_sync, has_tried_each_copy, is_synced_after_reads,
  is_synced_after_writes,
}
import ../disk/layout { Layout }
import ../disk/log { Log }
import ../problem { Problem }
import ../shared/root { Root }
import ./contents
import ./volume { Volume }

pub data Findings {
  // The bad copies that were made good, in rising order.
  repaired: List<Size> = [],
  // The bad copies beside an intact one whose write failed or didn't cure them, in rising order.
  still_bad: List<Size> = [],
  // How many logs have a block with no intact copy.
  lost_logs: Size = 0,
  // The files whose bytes are wrong or can't be read, in byte order, but none from a lost shelf.
  damaged_files: List<Text> = [],
}

// This isn't a Problem, so that nothing here can take it for damage and carry on.
pub data SyncFailed {}

// Fails with a Problem only if no copy of the root is intact.
pub fn scrub(volume: Volume) -> Findings {
  // However it ends, a sync comes after all that it read and wrote.
  claim (fails SyncFailed { .. }) == has_failed_sync()
  claim has_failed_sync() or (is_synced_after_reads() and is_synced_after_writes())

  // Nothing but the want of a root or a failed sync ends it early.
  claim if fails Problem { Findings.mend_root failed }
  claim never uses Device.write except [Findings.mend]

  findings = check_everything(volume) catch Problem(problem) {
    sync()
    fail problem
  }

  // If the device has died, this is what tells that from damage.
  sync()
  findings
}

fn sync() {
  blocks.sync() catch _ { fail SyncFailed {} }
}

fn check_everything(volume: Volume) -> Findings {
  layout = volume.layout
  var findings = Findings {}
  saved = findings.mend_root(volume)
  findings.mend_chain(layout, saved.last, saved.chain_blocks()) catch Problem(_) {
    findings.lost_logs += 1
  }

  for region in volume.space.regions {
    findings.mend_log(layout, region.log) catch Problem(_) { findings.lost_logs += 1 }
  }

  for shelf in volume.catalog.shelves {
    entries = {
      findings.mend_log(layout, shelf.log)
      shelf.entries(layout)
    } catch Problem(_) {
      findings.lost_logs += 1
      continue
    }

    for entry in entries {
      _ = contents.read(layout, entry.details) catch _ { findings.damaged_files.push(entry.name) }
    }
  }

  findings.repaired.sort()
  findings.still_bad.sort()
  findings.damaged_files.sort()
  findings
}

// A root from another commit is a bad copy, even though its checksum is right.
fn Findings.mend_root(edit self, volume: Volume) -> Root {
  bytes = @mend(volume.layout, root.place, bytes => {
    root.decode(bytes) is some(found)
      and found.layout == volume.layout
      and found.end == volume.committed
  })

  root.decode(bytes) else panic("an intact root decodes")
}

fn Findings.mend_log(edit self, layout: Layout, log: Log) {
  @mend_chain(layout, log.stored.last, log.blocks(layout))
}

// Mends the last `count` blocks of a chain, newest first, and fails at one that has no intact copy.
fn Findings.mend_chain(edit self, layout: Layout, last: Link, count: Size) {
  if count > layout.blocks { fail Problem.damaged }
  var link = last
  for _ in 0..count {
    link = Link.load(@mend(layout, link.place, bytes => link.matches(bytes)))
  }
}

// Reads each copy of a block, repairs one that's bad, and returns the intact bytes. If there are
// none, this fails as any other read of the block would.
fn Findings.mend(
  edit self,
  layout: Layout,
  place: Place,
  is_intact: pure fn([u8]) -> Bool,
) -> List<u8> {
  // All that it writes is the bytes of an intact copy, over the other one, which it found bad.
  claim Device.write.calls.size <= 1
  claim before Device.write(target, bytes) {
    (target == place.first or place.second == target)
      and is_intact(bytes)
      and any Device.read(_, found) returned :done { found == bytes }
      and any Device.read(block, found) returned answer {
        block == target and (answer is not :done or not is_intact(found))
      }
  }

  // One intact copy is enough, and it looks at both even so.
  claim if place.is_within(layout) { has_tried_each_copy(place) }
  claim if succeeds { is_intact(result) }
  claim if fails Problem {
    Device.write never called
      and every Device.read(_, found) returned answer {
        answer is not :done or not is_intact(found)
      }
  }

  claim if fails Problem { (fails Problem.device_failed) == has_failed_read() }

  // If it has nothing to report, every copy was intact.
  claim if succeeds and self == old self {
    every Device.read(_, found) returned answer { answer is :done and is_intact(found) }
  }

  if not place.is_within(layout) { fail Problem.damaged }
  first = blocks.read_if_possible(place.first, layout.block_size)
  second = place.second.map(block => blocks.read_if_possible(block, layout.block_size))
  if first is some(bytes) and is_intact(bytes) {
    if place.second is some(block) and not (second is some(some(other)) and is_intact(other)) {
      @repair(block, bytes)
    }

    return bytes
  }

  if second is some(some(bytes)) and is_intact(bytes) {
    @repair(place.first, bytes)
    return bytes
  }

  fail if first is none or second is some(none) { Problem.device_failed } else { Problem.damaged }
}

fn Findings.repair(edit self, block: Size, intact: [u8]) {
  if is_cured_by_writing(block, intact) { @repaired.push(block) } else { @still_bad.push(block) }
}

fn is_cured_by_writing(block: Size, intact: [u8]) -> Bool {
  // A block counts as repaired only if it was written, then synced, and then read back right.
  claim before Device.read(_, _) {
    Device.write(block: block) returned :done and is_synced_after_writes()
  }

  claim if succeeds {
    result == any Device.read(read, found) returned :done { read == block and found == intact }
  }

  blocks.write(block, intact) catch _ { return false }
  sync()
  blocks.read_if_possible(block, intact.size) is some(found) and found == intact
}
