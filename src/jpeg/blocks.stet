// Decodes one block's coefficients from a scan's bits.
import cursor/bits
import ./cosines { Block }
import ./huffman { Code }
import ./segments { Problem }

// A negative number is stored as its size's bits flipped, so it begins with 0.
inline fn read_number(edit reader: bits.Reader, width: u8) -> Int {
  if width > 15 { fail Problem.bad_pixels }
  (number, limit) = (reader.unsigned(width), 1 << Int(width))
  if 2 * number + 1 < limit { number - limit + 1 } else { number }
}

inline fn coefficient(number: Int) -> i16 { i16.of(number) else fail Problem.bad_pixels }

// A block's average is stored as its difference from the last one's.
pub fn read_dc(edit reader: bits.Reader, code: Code, edit average: Int, edit block: Block) {
  width = code.symbol(edit reader)
  average += read_number(edit reader, width)
  block[0] = coefficient(average)
}

// Each symbol gives a run of zeros, and the width of the number that follows them.
pub fn read_ac(edit reader: bits.Reader, code: Code, edit block: Block) {
  var at = 1
  while at < 64 {
    symbol = code.symbol(edit reader)
    (zeros, width) = (Int(symbol >> 4), symbol & 15)
    if symbol == 0 { return }
    at += zeros
    if at >= 64 or (width == 0 and zeros < 15) { fail Problem.bad_pixels }
    block[at] = coefficient(read_number(edit reader, width))
    at += 1
  }
}
