// The numbers and strings that records are made of. A number is a varint, so small ones are short.

import leb128
import ../problem { Problem }

pub inline fn put(edit out: List<u8>, number: Size) {
  claim out == old out + leb128.encoding(number)

  leb128.put(edit out, u64(number))
}

// Writes what `put` would append over the start of `out`.
pub inline fn store(edit out: [u8], number: Size) {
  var rest = number, at = 0
  while rest >= 128 {
    out[at] = u8.wrap(rest) | 128
    rest >>= 7
    at += 1
  }

  out[at] = u8(rest)
}

// How many bytes `put` writes for a number.
pub fn size_of(number: Size) -> Size { (u64(number) | 1).bit_width().ceil_div(7) }

pub inline fn put_bytes(edit out: List<u8>, bytes: [u8]) {
  put(edit out, bytes.size)
  out.extend(bytes)
}

// Each read fails with :damaged if what it expects isn't there.
pub type Reader { source: [u8], pub readonly at: Int = 0 }
  claim 0 <= @at <= @source.size

pub spec fn Reader.rest(self) -> [u8] { @source[@at..] }

pub fn Reader.new(source: [u8]) -> Reader { Reader { source } }

pub fn Reader.is_done(self) -> Bool { @at >= @source.size }

pub inline fn Reader.number(edit self) -> Size {
  spec before = (old self).rest()
  claim succeeds == starts_with_number(before)
  claim if succeeds {
    result == first_number(before) and @rest() == after_number(before)
  }

  number = leb128.read(@source, edit @at) else fail Problem.damaged
  Size.of(number) else fail Problem.damaged
}

pub fn Reader.checksum(edit self) -> u32 {
  checksum = @source.le32(@at) else fail Problem.damaged
  @at += 4
  checksum
}

pub fn Reader.bytes(edit self, count: Size) -> [u8] {
  spec before = (old self).rest()
  claim succeeds == (count <= before.size)
  claim if succeeds {
    result == before[..count] and @rest() == before[count..] and @at == old @at + count
  }

  bytes = @source.slice(@at, @at + count) else fail Problem.damaged
  @at += count
  bytes
}

// Reads what `put_bytes` wrote.
pub fn Reader.sized_bytes(edit self) -> [u8] {
  count = @number()
  @bytes(count)
}

pub spec fn starts_with_number(bytes: [u8]) -> Bool {
  leb128.end(bytes, 0) > 0 and leb128.first(bytes) <= 1 << 56
}

pub spec fn first_number(bytes: [u8]) -> Int { Int(leb128.first(bytes)) }

pub spec fn after_number(bytes: [u8]) -> [u8] { bytes[leb128.end(bytes, 0)..] }

pub proof fn number_reads_back(number: Int, rest: [u8]) {
  require 0 <= number <= 1 << 56

  spec bytes = leb128.encoding(number) + rest
  claim starts_with_number(bytes) and first_number(bytes) == number and after_number(bytes) == rest
}

// What comes after a number doesn't change how it's read.
pub proof fn number_ignores(bytes: [u8], more: [u8]) {
  require starts_with_number(bytes)
  claim starts_with_number(bytes + more) and first_number(bytes + more) == first_number(bytes)
  claim after_number(bytes + more) == after_number(bytes) + more

  end_ignores(bytes, more, 0)
  value_ignores(bytes, more, leb128.end(bytes, 0))
}

proof fn end_ignores(bytes: [u8], more: [u8], at: Int) {
  require leb128.end(bytes, at) > 0
  decreases 10 - at
  claim leb128.end(bytes + more, at) == leb128.end(bytes, at)

  if bytes[at] >= 128 { end_ignores(bytes, more, at + 1) }
}

proof fn value_ignores(bytes: [u8], more: [u8], size: Int) {
  require 0 <= size <= bytes.size
  decreases size
  claim leb128.value(bytes + more, size) == leb128.value(bytes, size)

  if size > 0 { value_ignores(bytes, more, size - 1) }
}
