// What reading and writing zlib streams have in common (RFC 1950 and RFC 1951).

pub const max_code_bits = 15
pub const end_of_block = 256
pub const max_match = 258
pub const max_distance = 32_768

// Symbols 257 to 285 each stand for a range of match lengths, which extra bits choose from.
pub const length_bases: [u16; 29] = [
  3, 4, 5, 6, 7, 8, 9, 10, 11, 13, 15, 17, 19, 23, 27, 31, 35, 43, 51, 59, 67, 83, 99, 115, 131,
  163, 195, 227, 258,
]

pub const distance_bases: [u16; 30] = [
  1, 2, 3, 4, 5, 7, 9, 13, 17, 25, 33, 49, 65, 97, 129, 193, 257, 385, 513, 769, 1025, 1537, 2049,
  3073, 4097, 6145, 8193, 12_289, 16_385, 24_577,
]

pub inline fn length_extra_bits(index: Int) -> Int {
  if index < 4 or index == 28 { 0 } else { index / 4 - 1 }
}

pub inline fn distance_extra_bits(index: Int) -> Int {
  if index < 2 { 0 } else { index / 2 - 1 }
}

// The order in which a block's header lists the code that its other codes are written in.
pub const header_order: [u8; 19] = [
  16, 17, 18, 0, 8, 7, 9, 6, 10, 5, 11, 4, 12, 3, 13, 2, 14, 1, 15,
]

// Returns each symbol's canonical Huffman code, with its first bit lowest. Returns none if there
// are more codes than their lengths have room for.
pub fn canonical_codes(lengths: [u8]) -> List<u16>? {
  var codes = List.filled(lengths.size, u16(0)), next = 0
  for length in 1..=max_code_bits {
    for symbol in 0..lengths.size {
      if lengths[symbol] != length { continue }
      if next >= 1 << length { return none }
      codes[symbol] = u16(next).reverse_bits() >> (16 - length)
      next += 1
    }

    next *= 2
  }

  codes
}

const adler_modulus = 65_521

// Each of 32 lanes sums its own bytes, and the sums are combined before they could overflow.
pub simd fn adler32(bytes: [u8]) -> u32 {
  var low = 1, high = 0
  for block in bytes.chunks(32 * 2048) {
    rows = block.size / 32
    var sums = [u32(0); 32], sums_of_sums = [u32(0); 32]
    for row in 0..rows {
      lanes = block[row * 32..row * 32 + 32]
      for k in 0..32 {
        sums_of_sums[k] +%= sums[k]
        sums[k] +%= u32(lanes[k])
      }
    }

    high += low * rows * 32
    for k in 0..32 {
      low += sums[k]
      high += 32 * Int(sums_of_sums[k]) + (32 - k) * Int(sums[k])
    }

    for byte in block[rows * 32..] {
      low += byte
      high += low
    }

    (low, high) = (low % adler_modulus, high % adler_modulus)
  }

  u32(high * 65_536 + low)
}
