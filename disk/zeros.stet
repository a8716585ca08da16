// Finds runs of zeros, as fast as the processor can load them.

// This many bytes are tested at once.
const piece_size = 1024

// Returns how many zeros the bytes start with.
pub inline fn leading(bytes: [u8]) -> Size {
  tested claim result == (bytes.find_where(byte => byte != 0) else bytes.size)

  if bytes.size > 0 and bytes[0] != 0 { 0 } else { scan(bytes) }
}

simd fn scan(bytes: [u8]) -> Size {
  var at: Size = 0
  while at + piece_size <= bytes.size and is_blank(bytes[at..at + piece_size]) { at += piece_size }
  if at == bytes.size { return at }

  // What's left over is tested along with some of the piece before it.
  if bytes.size - piece_size < at and at > 0 and is_blank(bytes[bytes.size - piece_size..]) {
    return bytes.size
  }

  while at + 32 <= bytes.size {
    words = bytes[at..at + 32]
    if (words.load_le64(0) | words.load_le64(8) | words.load_le64(16) | words.load_le64(24)) != 0 {
      break
    }

    at += 32
  }

  while at < bytes.size and bytes[at] == 0 { at += 1 }
  at
}

inline fn is_blank(piece: [u8]) -> Bool {
  require piece.size == piece_size

  var lanes = [u64(0); 8]
  for row in 0..piece_size / 64 {
    for k in 0..8 { lanes[k] |= piece.load_le64(64 * row + 8 * k) }
  }

  var set: u8 = 0
  for k in 0..8 {
    set |= if lanes[k] != 0 { u8(1) << k } else { 0 }
  }

  set == 0
}
