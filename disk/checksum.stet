// CRC-32C, with a shortcut over the zeros that some bytes start with.
//
// The CRC's register is a polynomial with one bit for each coefficient, and x^0 in its top bit.
// Taking in a zero byte just multiplies it by x^8, so any number of them can be taken in at once.

import crc

const polynomial: u32 = 0x82f6_3b78
const one: u32 = 1 << 31

// Returns the checksum of bytes that are known to start with this many zeros.
pub fn after_zeros(bytes: [u8], zeros: Size) -> u32 {
  require zeros <= bytes.size

  if zeros == 0 { return crc.crc32c(0, bytes) }
  sum = of_zeros(zeros)
  if zeros == bytes.size { sum } else { crc.crc32c(sum, bytes[zeros..]) }
}

fn of_zeros(count: Size) -> u32 {
  var register = first_registers[count & 255], rest = count >> 8, place = 1
  while rest > 0 {
    register = multiply(register, powers[256 * place + (rest & 255)])
    rest >>= 8
    place += 1
  }

  ~register
}

// What the register holds after up to 255 zeros.
const first_registers = List.filled_by(256, count => plain_multiply(~u32(0), powers[count]))

// Item 256p + d is what d * 256^p zeros multiply the register by.
const powers = make_powers()

fn make_powers() -> List<u32> {
  var all = List<u32>(), step = one >> 8
  for _ in 0..8 {
    var power = one
    for _ in 0..256 {
      all.push(power)
      power = plain_multiply(power, step)
    }

    step = power
  }

  all
}

fn plain_multiply(a: u32, b: u32) -> u32 {
  var product: u32 = 0, shifted = b
  for degree in 0..32 {
    if (a & (one >> degree)) != 0 { product ^= shifted }
    shifted = (shifted >> 1) ^ (if (shifted & 1) == 1 { polynomial } else { 0 })
  }

  product
}

// Item 256p + b is byte p of a register being b, times x^32.
const reductions = List.filled_by(1024, at => {
  plain_multiply(u32(at % 256) << (8 * (at / 256)), polynomial)
})

fn multiply(a: u32, b: u32) -> u32 {
  tested claim same as plain_multiply

  // Integers multiply as polynomials do, if only every fourth bit is used, so that each carry lands
  // on a bit that's thrown away.
  every_fourth: u64 = 0x1111_1111_1111_1111
  var wide: u64 = 0
  for i in 0..4 {
    var sum: u64 = 0
    for j in 0..4 {
      sum ^= (u64(a) & (every_fourth << j)) * (u64(b) & (every_fourth << ((i - j) & 3)))
    }

    wide |= sum & (every_fourth << i)
  }

  // The terms from x^32 up are in the low half.
  var product = u32.wrap(wide >> 31)
  high = u32.wrap(wide) <<% 1
  for place in 0..4 {
    product ^= reductions[256 * place + Int((high >> (8 * place)) & 255)]
  }

  product
}
