// A hash table from a name's hash to where its entry is in a shelf's log. The names stay on the
// device, so a slot is only eight bytes, and a match has to be confirmed by reading the entry.

// A slot in use has its top bit set, then the hash's next 23 bits, which are its tag, and then the
// offset. The tag also says which slot the search for it starts at.
const offset_bits = 40
const offset_mask: u64 = (1 << offset_bits) - 1
const never_used: u64 = 0
const vacated: u64 = 1

// The number of slots is a power of two, and at least a quarter of them have never been used.
pub type NameIndex { slots: List<u64>, touched: Size = 0 }

pub fn NameIndex.with_room_for(names: Size) -> NameIndex {
  NameIndex { slots: List.filled(8 << u64(names / 5).bit_width(), never_used) }
}

fn tag_of(hash: u64) -> u64 { (hash | (1 << 63)) & ~offset_mask }

fn NameIndex.home(self, slot: u64) -> Int { Int(slot >> offset_bits) & (@slots.size - 1) }

fn NameIndex.after(self, at: Int) -> Int { (at + 1) & (@slots.size - 1) }

// Returns the offsets of the entries that may have this hash.
pub fn NameIndex.candidates(self, hash: u64) -> List<Size> {
  tag = tag_of(hash)
  var offsets = List<Size>(), at = @home(tag)
  while @slots[at] != never_used {
    if (@slots[at] & ~offset_mask) == tag { offsets.push(Size(@slots[at] & offset_mask)) }
    at = @after(at)
  }

  offsets
}

pub fn NameIndex.add(edit self, hash: u64, offset: Size) {
  require offset < 1 << offset_bits

  if 4 * (@touched + 1) > 3 * @slots.size {
    live = @slots.filter(slot => slot > vacated)
    self = NameIndex.with_room_for(live.size)
    for slot in live { @place(slot) }
  }

  @place(tag_of(hash) | u64(offset))
}

fn NameIndex.place(edit self, slot: u64) {
  var at = @home(slot)
  while @slots[at] != never_used { at = @after(at) }
  @slots[at] = slot
  @touched += 1
}

pub fn NameIndex.remove(edit self, hash: u64, offset: Size) {
  slot = tag_of(hash) | u64(offset)
  var at = @home(slot)
  while @slots[at] != slot {
    if @slots[at] == never_used { panic("only what was added can be removed") }
    at = @after(at)
  }

  @slots[at] = vacated
}
