// Finds runs of zeros, as fast as the processor can load them.

// This many bytes are tested at once.
const piece_size = 1024

pub spec fn are_zeros(bytes: [u8], from: Int, to: Int) -> Bool {
  0 <= from <= to <= bytes.size and every at in from..to { bytes[at] == 0 }
}

// Returns how many zeros the bytes start with.
pub inline fn leading(bytes: [u8]) -> Size {
  claim are_zeros(bytes, 0, result) and (result == bytes.size or bytes[result] != 0)

  if bytes.size > 0 and bytes[0] != 0 { 0 } else { scan(bytes) }
}

// Returns how many zeros the bytes end with.
pub fn trailing(bytes: [u8]) -> Size {
  claim are_zeros(bytes, bytes.size - result, bytes.size)
  claim result == bytes.size or bytes[bytes.size - result - 1] != 0

  var end: Size = bytes.size
  while end >= 32 and are_32_blank(bytes, end - 32) { end -= 32 }
  while end > 0 and bytes[end - 1] == 0 { end -= 1 }
  bytes.size - end
}

simd fn scan(bytes: [u8]) -> Size {
  claim are_zeros(bytes, 0, result) and (result == bytes.size or bytes[result] != 0)

  var at: Size = 0
  while at + piece_size <= bytes.size and is_blank(bytes[at..at + piece_size]) { at += piece_size }
  if at == bytes.size { return at }

  // What's left over is tested along with some of the piece before it.
  if bytes.size - piece_size < at and at > 0 and is_blank(bytes[bytes.size - piece_size..]) {
    return bytes.size
  }

  while at + 32 <= bytes.size and are_32_blank(bytes, at) { at += 32 }
  while at < bytes.size and bytes[at] == 0 { at += 1 }
  at
}

inline fn is_blank(piece: [u8]) -> Bool {
  require piece.size == piece_size
  claim if result { are_zeros(piece, 0, piece_size) }

  var lanes = [u64(0); 8]
  for row in 0..piece_size / 64 {
    for k in 0..8 {
      invariant if (every j in 0..8 { lanes[j] == 0 }) { are_zeros(piece, 0, 64 * row + 8 * k) }

      lanes[k] |= piece.load_le64(64 * row + 8 * k)
    }
  }

  var set: u8 = 0
  for k in 0..8 {
    invariant if set == 0 {
      every j in 0..k { lanes[j] == 0 }
    }

    set |= if lanes[k] != 0 { u8(1) << k } else { 0 }
  }

  set == 0
}

inline fn are_32_blank(bytes: [u8], at: Size) -> Bool {
  require at + 32 <= bytes.size
  claim if result { are_zeros(bytes, at, at + 32) }

  var all: u64 = 0
  for k in 0..4 { all |= bytes.load_le64(at + 8 * k) }

  all == 0
}
