// Why the shortcuts in ../checksum.stet give the CRC that std defines a bit at a time.

part of checksum

spec fn has_term(a: u32, degree: Int) -> Bool { 0 <= degree < 32 and (a & (one >> degree)) != 0 }

// The terms of `a` below x^n, times `b`.
spec fn product(a: u32, b: u32, n: Int) -> u32 {
  decreases n

  if n <= 0 { return 0 }
  product(a, b, n - 1) ^ if has_term(a, n - 1) { shifted(b, n - 1) } else { 0 }
}

spec fn are_powers(all: [u32]) -> Bool {
  every at, power in all { power == shifted(one, 8 * (at % 256) * pow256(at / 256)) }
}

proof fn zeros_only_shift(bytes: [u8], count: Int) {
  require are_zeros(bytes, 0, count)
  decreases count
  claim Crc.register_after(~u32(0), polynomial, bytes, count) == shifted(~u32(0), 8 * count)

  if count > 0 {
    zeros_only_shift(bytes, count - 1)
    crc.shift_bits_add(~u32(0), polynomial, 8 * (count - 1), 8)
  }
}

proof fn low_zeros_shift_out(register: u32, n: Int) {
  require 0 <= n <= 32, u64(register) & ((u64(1) << n) - 1) == 0
  decreases n
  claim u64(shifted(register, n)) == u64(register) >> n

  if n > 0 { low_zeros_shift_out(register, n - 1) }
}

proof fn times_one(a: u32, n: Int) {
  require 0 <= n <= 32
  decreases n
  claim u64(product(a, one, n)) == u64(a) >> (32 - n) << (32 - n)

  if n > 0 {
    times_one(a, n - 1)
    low_zeros_shift_out(one, n - 1)
  }
}

proof fn product_shifts(a: u32, b: u32, n: Int, by_bits: Int) {
  require 0 <= n, 0 <= by_bits
  decreases n
  claim product(a, shifted(b, by_bits), n) == shifted(product(a, b, n), by_bits)

  crc.shift_bits_zero(polynomial, by_bits)
  if n > 0 {
    product_shifts(a, b, n - 1, by_bits)
    crc.shift_bits_add(b, polynomial, by_bits, n - 1)
    crc.shift_bits_add(b, polynomial, n - 1, by_bits)
    crc.shift_bits_xor(product(a, b, n - 1), shifted(b, n - 1), polynomial, by_bits)
  }
}

proof fn times_power(a: u32, n: Int) {
  require 0 <= n
  claim product(a, shifted(one, n), 32) == shifted(a, n)

  times_one(a, 32)
  product_shifts(a, one, 32, n)
}

// One term of `a` times `b`, with x^0 in bit 62.
spec fn wide_term(a: u32, b: u32, degree: Int) -> u64 {
  if has_term(a, degree) { u64(b) <<% (31 - degree) } else { 0 }
}

// What `product` is before it's reduced.
spec fn wide_product(a: u32, b: u32, n: Int) -> u64 {
  decreases n

  if n <= 0 { 0 } else { wide_product(a, b, n - 1) ^ wide_term(a, b, n - 1) }
}

spec fn reduced(wide: u64) -> u32 { u32.wrap(wide >> 31) ^ shifted(u32.wrap(wide) <<% 1, 32) }

spec fn low_bytes(word: u32, count: Int) -> u32 {
  require 0 <= count <= 4

  u32.wrap(u64(word) & ((u64(1) << (8 * count)) - 1))
}

proof fn reduces_to_term(b: u32, degree: Int) {
  require 0 <= degree < 32
  claim reduced(u64(b) <<% (31 - degree)) == shifted(b, degree)

  top = b >> degree <<% degree
  high = u32.wrap(u64(b) <<% (31 - degree)) <<% 1
  low_zeros_shift_out(top, degree)
  low_zeros_shift_out(high, 32 - degree)
  prove top ^ shifted(high, 32 - degree) == b
  crc.shift_bits_add(high, polynomial, 32 - degree, degree)
  crc.shift_bits_xor(top, shifted(high, 32 - degree), polynomial, degree)
}

proof fn reducing_is_linear(x: u64, y: u64) { claim reduced(x ^ y) == reduced(x) ^ reduced(y) }

proof fn reduces_to_product(a: u32, b: u32, n: Int) {
  require 0 <= n <= 32
  decreases n
  claim reduced(wide_product(a, b, n)) == product(a, b, n)

  crc.shift_bits_zero(polynomial, 32)
  if n > 0 {
    reduces_to_product(a, b, n - 1)
    reduces_to_term(b, n - 1)
    reducing_is_linear(wide_product(a, b, n - 1), wide_term(a, b, n - 1))
  }
}

// The part of a wide product that comes from the first n bits of `a` in `every_fourth << j`.
spec fn quarter(a: u32, b: u32, j: Int, n: Int) -> u64 {
  decreases n

  if n <= 0 { 0 } else { quarter(a, b, j, n - 1) ^ wide_term(a, b, 4 * n - 1 - j) }
}

spec fn quarters(a: u32, b: u32, count: Int, n: Int) -> u64 {
  (if count > 0 { quarter(a, b, 0, n) } else { 0 })
    ^ (if count > 1 { quarter(a, b, 1, n) } else { 0 })
    ^ (if count > 2 { quarter(a, b, 2, n) } else { 0 })
    ^ (if count > 3 { quarter(a, b, 3, n) } else { 0 })
}

proof fn quarters_add_up(a: u32, b: u32, n: Int) {
  require 0 <= n
  decreases n
  claim quarters(a, b, 4, n) == wide_product(a, b, 4 * n)

  if n > 0 {
    quarters_add_up(a, b, n - 1)
    unfold wide_product(a, b, 4 * n) 4
  }
}

// The same part, added up as integers.
spec fn quarter_sum(a: u32, b: u32, j: Int, n: Int) -> u64 {
  decreases n

  if n <= 0 {
    0
  } else {
    quarter_sum(a, b, j, n - 1) +% wide_term(a, b, 4 * n - 1 - j)
  }
}

proof fn carries_are_dropped(a: u32, b: u32, i: Int, j: Int) {
  require 0 <= i < 4, 0 <= j < 4
  claim ((u64(a) & (every_fourth << j)) *% (u64(b) & (every_fourth << ((i - j) & 3))))
      & (every_fourth << i)
    == quarter(a, b, j, 8) & (every_fourth << i)

  part = u32(u64(b) & (every_fourth << ((i - j) & 3)))
  sum_is_product(a, part, j, 8)
  sum_has_quarter(a, b, i, j)
}

proof fn sum_is_product(a: u32, b: u32, j: Int, n: Int) {
  require 0 <= j < 4, 0 <= n <= 8
  decreases n
  claim quarter_sum(a, b, j, n) == Int(top_nibbles(a, j, n)) * b

  if n > 0 {
    sum_is_product(a, b, j, n - 1)
    prove top_nibbles(a, j, n)
      == top_nibbles(a, j, n - 1)
        + if has_term(a, 4 * n - 1 - j) { 1 << (32 - 4 * n + j) } else { 0 } by bits
    prove wide_term(a, b, 4 * n - 1 - j)
      == if has_term(a, 4 * n - 1 - j) { Int(b) * (1 << (32 - 4 * n + j)) } else { 0 }
  }
}

spec fn top_nibbles(a: u32, j: Int, n: Int) -> u64 {
  require 0 <= j < 4, 0 <= n <= 8

  (u64(a) & (every_fourth << j)) >> (32 - 4 * n) <<% (32 - 4 * n)
}

proof fn sum_has_quarter(a: u32, b: u32, i: Int, j: Int) {
  require 0 <= i < 4, 0 <= j < 4
  claim quarter_sum(a, u32(u64(b) & (every_fourth << ((i - j) & 3))), j, 8) & (every_fourth << i)
    == quarter(a, b, j, 8) & (every_fourth << i)
}

// The bits of `every_fourth`, shifted by each number below `count`.
spec fn first_strides(count: Int) -> u64 {
  require 0 <= count <= 4

  every_fourth *% ((u64(1) << count) - 1)
}

proof fn one_more_stride(whole: u64, sum: u64, i: Int) {
  require 0 <= i < 4, sum & (every_fourth << i) == whole & (every_fourth << i)
  claim (whole & first_strides(i)) | (sum & (every_fourth << i)) == whole & first_strides(i + 1)
}
