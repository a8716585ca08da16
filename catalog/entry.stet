// What the catalog knows about a file.

import ../disk/extent { Extent }
import ../disk/wire { Reader }
import ../problem { Problem }

pub data Entry { name: Text, size: Size, checksum: u32, extents: List<Extent> }

pub fn Entry.encode(self) -> List<u8> {
  var out = List<u8>()
  out.reserve(@name.size + 24)
  wire.put_bytes(edit out, @name)
  wire.put(edit out, @size)
  out.put_le32(@checksum)
  for extent in @extents {
    wire.put(edit out, extent.start)
    wire.put(edit out, extent.length)
  }

  out
}

pub fn Entry.decode(bytes: [u8]) -> Entry {
  var reader = Reader.new(bytes)
  name = reader.sized_bytes().utf8() else fail Problem.damaged
  var entry = Entry { name, size: reader.number(), checksum: reader.checksum(), extents: [] }
  while not reader.is_done() {
    entry.extents.push(Extent { start: reader.number(), length: reader.number() })
  }

  entry
}

// Returns an encoded entry's name, without decoding the rest.
pub fn name_in(bytes: [u8]) -> [u8] {
  var reader = Reader.new(bytes)
  reader.sized_bytes()
}
