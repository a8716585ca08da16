// A set of block numbers that can tell quickly whether it has any in a range. It takes memory only
// for the parts of the device where it has had some.

const page_blocks = 1 << 14

pub type BlockSet { pages: Map<Int, List<u64>> = Map() }

pub fn BlockSet.new() -> BlockSet { BlockSet {} }

pub fn BlockSet.add(edit self, block: Size) {
  edit page =
    @pages.get_or_insert_by(block / page_blocks, () => { List.filled(page_blocks / 64, u64(0)) })

  page[block % page_blocks / 64] |= u64(1) << (block % 64)
}

pub fn BlockSet.remove(edit self, block: Size) {
  edit page = @pages.get(block / page_blocks) else return
  page[block % page_blocks / 64] &= ~(u64(1) << (block % 64))
}

pub fn BlockSet.has_any(self, first: Size, count: Size) -> Bool {
  var at: Int = first
  while at < first + count {
    step = min(64 - at % 64, first + count - at)
    if @pages.get(at / page_blocks) is some(page) {
      if (page[at % page_blocks / 64] >> (at % 64)) <<% (64 - step) != 0 { return true }
    }

    at += step
  }

  false
}
