// What the catalog knows about a file. An entry is the file's name, and then its details.

import ../disk/extent { Extent }
import ../disk/wire { Reader }
import ../problem { Problem }

pub data Details { size: Size, checksum: u32, extents: List<Extent> }

pub data Entry { name: Text, details: Details }

pub fn Details.put(self, edit out: List<u8>) {
  wire.put(edit out, @size)
  out.put_le32(@checksum)
  for extent in @extents {
    wire.put(edit out, extent.start)
    wire.put(edit out, extent.length)
  }
}

pub fn Details.decode(bytes: [u8]) -> Details {
  var reader = Reader.new(bytes)
  (size, checksum) = (reader.number(), reader.checksum())

  // Every file has an extent, and most have only one.
  var extents: List<Extent> = [Extent { start: reader.number(), length: reader.number() }]
  while not reader.is_done() {
    extents.push(Extent { start: reader.number(), length: reader.number() })
  }

  Details { size, checksum, extents }
}

pub fn Entry.decode(bytes: [u8]) -> Entry {
  (name, details) = split(bytes)
  Entry { name: name.utf8() else fail Problem.damaged, details: Details.decode(details) }
}

// Returns an encoded entry's name and its encoded details.
pub fn split(bytes: [u8]) -> ([u8], [u8]) {
  var reader = Reader.new(bytes)
  name = reader.sized_bytes()
  (name, bytes[reader.at..])
}
