// A set of block numbers that can tell quickly whether it has any in a range.

// The bits for this many words of blocks are in a list, which grows as far as it's needed. That's
// at most 8 MiB. The rest are in a map, so that a device of any size can be used sparsely.
const near_words = 1 << 20

pub type BlockSet { near: List<u64> = [], far: Map<Int, u64> = Map() }

pub fn BlockSet.new() -> BlockSet { BlockSet {} }

pub fn BlockSet.add(edit self, block: Size) {
  @set_word(block / 64, @word(block / 64) | (u64(1) << (block % 64)))
}

pub fn BlockSet.remove(edit self, block: Size) {
  @set_word(block / 64, @word(block / 64) & ~(u64(1) << (block % 64)))
}

pub inline fn BlockSet.has_any(self, first: Size, count: Size) -> Bool {
  var at: Int = first
  while at < first + count {
    step = min(64 - at % 64, first + count - at)
    if (@word(at / 64) >> (at % 64)) <<% (64 - step) != 0 { return true }
    at += step
  }

  false
}

inline fn BlockSet.word(self, index: Size) -> u64 {
  if index < near_words { @near.get(index) else 0 } else { @far.get(index) else 0 }
}

fn BlockSet.set_word(edit self, index: Size, word: u64) {
  if index < near_words {
    @near.grow_to(index + 1, 0)
    @near[index] = word
  } else {
    @far[index] = word
  }
}
