// CRC-32C, with a shortcut over the zeros that some bytes start with.
//
// Only the files of older devices need this. A newly formatted device checks its files by XXH64,
// and the root and the logs of any device use std's CRC-32C as it is.
//
// The CRC's register is a polynomial with one bit for each coefficient, and x^0 in its top bit.
// Taking in a zero byte just multiplies it by x^8, so any number of them can be taken in at once.

part proofs/checksum

import crc { Crc }
import ./zeros { are_zeros }

const polynomial: u32 = 0x82f6_3b78
const one: u32 = 1 << 31

// Returns the checksum of bytes that are known to start with this many zeros.
pub fn after_zeros(bytes: [u8], zeros: Size) -> u32 {
  require zeros <= bytes.size
  proved require are_zeros(bytes, 0, zeros)
  claim result == crc.crc32c_of(0, bytes)

  proof zeros_only_shift(bytes, zeros)
  proof crc.register_after_split(~u32(0), polynomial, bytes, zeros, bytes.size - zeros)
  if zeros == 0 { return crc.crc32c(0, bytes) }
  sum = of_zeros(zeros)
  if zeros == bytes.size { sum } else { crc.crc32c(sum, bytes[zeros..]) }
}

// A register times x^n.
spec fn shifted(register: u32, n: Int) -> u32 { Crc.shift_bits(register, polynomial, n) }

fn of_zeros(count: Size) -> u32 {
  claim result == ~shifted(~u32(0), 8 * count)

  var register = first_registers.items[count & 255], rest = count >> 8, place = 1
  while rest > 0 {
    // All the zeros have been taken in, apart from the `rest * 256^place` that are still to come.
    invariant 1 <= place <= 8 and 0 <= rest and rest * pow256(place) <= count
    invariant register == shifted(~u32(0), 8 * (count - rest * pow256(place)))

    proof times_power(register, 8 * (rest & 255) * pow256(place))
    proof crc.shift_bits_add(
      ~u32(0),
      polynomial,
      8 * (count - rest * pow256(place)),
      8 * (rest & 255) * pow256(place),
    )
    register = multiply(register, powers.items[256 * place + (rest & 255)])
    rest >>= 8
    place += 1
  }

  ~register
}

// What the register holds after up to 255 zeros.
type FirstRegisters { items: List<u32> }
  claim @items.size == 256 and every count, item in @items { item == shifted(~u32(0), 8 * count) }

const first_registers = FirstRegisters.new()

fn FirstRegisters.new() -> FirstRegisters {
  prove every count in 0..256 {
    product(~u32(0), powers.items[count], 32) == shifted(~u32(0), 8 * count)
  }

  FirstRegisters {
    items: List.filled_by(256, count => plain_multiply(~u32(0), powers.items[count])),
  }
}

// Item 256p + d is what d * 256^p zeros multiply the register by.
type Powers { items: List<u32> }
  claim @items.size == 8 * 256 and are_powers(@items)

const powers = Powers.new()

fn Powers.new() -> Powers {
  var all = List<u32>(), step = one >> 8
  for place in 0..8 {
    invariant all.size == 256 * place
      and are_powers(all)
      and step == shifted(one, 8 * pow256(place))

    var power = one
    for digit in 0..256 {
      // Each power is the one before it, shifted by 256^place more zeros.
      invariant all.size == 256 * place + digit and are_powers(all)
      invariant power == shifted(one, 8 * digit * pow256(place))

      proof times_power(power, 8 * pow256(place))
      proof crc.shift_bits_add(one, polynomial, 8 * digit * pow256(place), 8 * pow256(place))
      all.push(power)
      power = plain_multiply(power, step)
    }

    step = power
  }

  Powers { items: all }
}

fn plain_multiply(a: u32, b: u32) -> u32 {
  claim result == product(a, b, 32)

  var sum: u32 = 0, term = b
  for degree in 0..32 {
    invariant sum == product(a, b, degree) and term == shifted(b, degree)

    if (a & (one >> degree)) != 0 { sum ^= term }
    term = (term >> 1) ^ (if (term & 1) == 1 { polynomial } else { 0 })
  }

  sum
}

// Item 256p + b is byte p of a register being b, times x^32.
type Reductions { items: List<u32> }
  claim @items.size == 1024
  claim every at, item in @items { item == shifted(u32(at % 256) <<% (8 * (at / 256)), 32) }

const reductions = Reductions.new()

fn Reductions.new() -> Reductions {
  prove every byte: u32 { product(byte, polynomial, 32) == shifted(byte, 32) } by {
    times_power(byte, 32)
  }

  items = List.filled_by(1024, at => plain_multiply(u32(at % 256) << (8 * (at / 256)), polynomial))
  Reductions { items }
}

fn multiply(a: u32, b: u32) -> u32 {
  claim result == product(a, b, 32)
  claim same as plain_multiply

  proof reduces_to_product(a, b, 32)
  reduce(multiply_wide(a, b))
}

const every_fourth: u64 = 0x1111_1111_1111_1111

// Integers multiply as polynomials do, if only every fourth bit is used, so that each carry lands
// on a bit that's thrown away.
inline fn multiply_wide(a: u32, b: u32) -> u64 {
  claim result == wide_product(a, b, 32)

  proof quarters_add_up(a, b, 8)
  var wide: u64 = 0
  for i in 0..4 {
    invariant wide == quarters(a, b, 4, 8) & first_strides(i)

    var sum: u64 = 0
    for j in 0..4 {
      invariant sum & (every_fourth << i) == quarters(a, b, j, 8) & (every_fourth << i)

      proof carries_are_dropped(a, b, i, j)
      prove quarters(a, b, j + 1, 8) == quarters(a, b, j, 8) ^ quarter(a, b, j, 8)
      sum ^= (u64(a) & (every_fourth << j)) * (u64(b) & (every_fourth << ((i - j) & 3)))
    }

    proof one_more_stride(quarters(a, b, 4, 8), sum, i)
    wide |= sum & (every_fourth << i)
  }

  wide
}

// The terms from x^32 up are in the low half.
inline fn reduce(wide: u64) -> u32 {
  claim result == reduced(wide)

  var sum = u32.wrap(wide >> 31)
  high = u32.wrap(wide) <<% 1
  for place in 0..4 {
    invariant sum == u32.wrap(wide >> 31) ^ shifted(low_bytes(high, place), 32)

    sum ^= reductions.items[256 * place + Int((high >> (8 * place)) & 255)]
  }

  sum
}
