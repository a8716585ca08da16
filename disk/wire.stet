// The numbers and strings that records are made of. A number is a varint, so small ones are short.

import leb128
import ../problem { Problem }

pub inline fn put(edit out: List<u8>, number: Size) { leb128.put(edit out, u64(number)) }

// Writes what `put` would append over the start of `out`.
pub inline fn store(edit out: [u8], number: Size) {
  var rest = number, at = 0
  while rest >= 128 {
    out[at] = u8.wrap(rest) | 128
    rest >>= 7
    at += 1
  }

  out[at] = u8(rest)
}

// How many bytes `put` writes for a number.
pub fn size_of(number: Size) -> Size { (u64(number) | 1).bit_width().ceil_div(7) }

pub inline fn put_bytes(edit out: List<u8>, bytes: [u8]) {
  put(edit out, bytes.size)
  out.extend(bytes)
}

// Each read fails with :damaged if what it expects isn't there.
pub type Reader { source: [u8], pub readonly at: Int = 0 }

pub fn Reader.new(source: [u8]) -> Reader { Reader { source } }

pub fn Reader.is_done(self) -> Bool { @at >= @source.size }

pub inline fn Reader.number(edit self) -> Size {
  number = leb128.read(@source, edit @at) else fail Problem.damaged
  Size.of(number) else fail Problem.damaged
}

pub fn Reader.checksum(edit self) -> u32 {
  checksum = @source.le32(@at) else fail Problem.damaged
  @at += 4
  checksum
}

pub fn Reader.bytes(edit self, count: Size) -> [u8] {
  bytes = @source.slice(@at, @at + count) else fail Problem.damaged
  @at += count
  bytes
}

// Reads what `put_bytes` wrote.
pub fn Reader.sized_bytes(edit self) -> [u8] {
  count = @number()
  @bytes(count)
}
