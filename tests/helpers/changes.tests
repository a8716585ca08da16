// Random changes, with a record of the states that a mount may find after them.

import random { Rng }
import ../../simulated { SimulatedDevice }
import ../../spacelog { FileSystem, Options }
import ./checks { Files }

// A device that these changes keep filling up, and the options to format it with.
pub fn cramped_disk() -> SimulatedDevice { SimulatedDevice.new(700, block_size: 256) }

pub fn cramped_options(log_copies: Int = 1) -> Options {
  Options { region_blocks: 256, shared_log_blocks: 8, log_copies }
}

// Chooses a block of it. This favors the roots and the first region, which has most of the logs.
pub fn any_block(edit rng: Rng) -> Size { rng.below([2, 100, 700][rng.below(3)]) }

// With `reused`, the files are "photo 0" and so on, and are often replaced. With `fresh`, none is
// ever replaced, and a few names are longer than the shared log, so that every log is flushed.
pub type Names = reused | fresh

pub const reused_names = 25

// Makes random changes. `possible` is kept as what mounting may find: the files at the last commit
// that returned, and after each change that has been started since.
pub fn make_changes(
  edit files: FileSystem,
  edit rng: Rng,
  count: Int,
  edit possible: List<Files>,
  names: Names = :reused,
) {
  for _ in 0..count {
    var next = copy possible[possible.size - 1]
    change = match names {
      :reused => change_with_reused_names(edit rng, next)
      :fresh => change_with_fresh_names(edit rng, next)
    }

    match change {
      :commit => {
        files.commit()
        possible = [next]
      }
      :delete(name) => {
        _ = next.swap_remove(name)
        possible.push(next)
        files.delete(name)
      }
      :write(name, bytes) => {
        next[name] = bytes
        possible.push(next)
        files.write(name, bytes) catch :full { possible.pop() }
      }
    }
  }
}

// Formats a cramped disk, makes the same 300 changes each time, and commits.
pub fn store_random_files(log_copies: Int = 1) -> FileSystem {
  var files = FileSystem.format(cramped_options(log_copies))
  var rng = random.new(7), possible = [Files()].list()
  make_changes(edit files, edit rng, 300, edit possible)
  files.commit()
  files
}

type Change = commit | delete(Text) | write(Text, List<u8>)

fn change_with_reused_names(edit rng: Rng, now: Files) -> Change {
  name = "photo {rng.below(reused_names)}"
  if rng.chance(0.15) { return :commit }
  if rng.chance(0.4) and now.has(name) { return :delete(name) }
  :write(name, rng.bytes(rng.below(1 << rng.below(16))))
}

fn change_with_fresh_names(edit rng: Rng, now: Files) -> Change {
  if rng.chance(0.1) { return :commit }
  if rng.chance(0.4) and rng.choice(now.keys()) is some(name) { return :delete(name) }
  name = "{rng.below(1 << 60)}".repeat(if rng.chance(0.1) { 90 } else { 1 })
  :write(name, rng.bytes(1 + rng.below(1 << rng.below(13))))
}
