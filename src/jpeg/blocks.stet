// Decodes one block's coefficients from a scan's bits.
import cursor/bits
import ./cosines { Block }
import ./huffman { Code }
import ./segments { Problem }

// A negative number is stored as its size's bits flipped, so it begins with 0.
inline fn read_number(edit reader: bits.Reader, width: u8) -> Int {
  if width > 15 { fail Problem.bad_pixels }
  (number, limit) = (reader.unsigned(width), 1 << Int(width))
  if 2 * number + 1 < limit { number - limit + 1 } else { number }
}

inline fn coefficient(number: Int) -> i16 { i16.of(number) else fail Problem.bad_pixels }

// What a scan holds of each block. A sequential scan has all of it. A progressive one has the
// coefficients from `first` to `last`, without their lowest `shift` bits, or else refines them by
// one bit more.
pub data Band { first: Int = 0, last: Int = 63, shift: Shift = 0, is_refinement: Bool = false }

pub type Shift = Int where 0 <= it <= 13

// A block's average is stored as its difference from the last one's.
pub fn Band.read_dc(self, edit reader: bits.Reader, code: Code, edit average: Int) -> i16 {
  width = code.symbol(edit reader)
  average += read_number(edit reader, width)
  coefficient(average * (1 << @shift))
}

pub fn Band.refine_dc(self, edit reader: bits.Reader, edit block: Block) {
  block[0] |= i16(reader.unsigned(1) << @shift)
}

// Each symbol gives a run of zeros, and the width of the number that follows them. With no width,
// a run of under 15 ends the band, and counts the blocks that have nothing more in it instead.
inline fn read_ended_blocks(edit reader: bits.Reader, symbol: u8) -> Int {
  (width, is_end) = (Int(symbol >> 4), (symbol & 15) == 0 and symbol != 0xf0)
  if is_end { (1 << width) + reader.unsigned(width) } else { 0 }
}

// `ended` is how many blocks, from this one on, have no more symbols.
pub fn Band.read_ac(
  self,
  edit reader: bits.Reader,
  code: Code,
  edit ended: Int,
  edit block: Block,
) {
  var at = max(@first, 1)
  while ended == 0 and at <= @last {
    symbol = code.symbol(edit reader)
    ended = read_ended_blocks(edit reader, symbol)
    if ended > 0 { break }
    at += symbol >> 4
    if at > @last { fail Problem.bad_pixels }
    block[at] = coefficient(read_number(edit reader, symbol & 15) * (1 << @shift))
    at += 1
  }

  if ended > 1 and @first == 0 { fail Problem.bad_pixels }  // A sequential scan has no such runs.
  if ended > 0 { ended -= 1 }
}

// Passes `zeros` coefficients that are still zero, and returns where the next one is. Each of the
// others on the way gets its next bit.
inline fn Band.pass(
  self,
  edit reader: bits.Reader,
  from: Int,
  zeros: Int,
  edit block: Block,
) -> Int {
  var left = zeros
  for at in from..@last + 1 {
    if block[at] != 0 {
      block[at] = coefficient(block[at] + Int(block[at]).sign() * (reader.unsigned(1) << @shift))
    } else if left == 0 {
      return at
    } else {
      left -= 1
    }
  }

  @last + 1
}

pub fn Band.refine_ac(
  self,
  edit reader: bits.Reader,
  code: Code,
  edit ended: Int,
  edit block: Block,
) {
  var at = @first
  while ended == 0 and at <= @last {
    symbol = code.symbol(edit reader)
    ended = read_ended_blocks(edit reader, symbol)
    if ended > 0 { break }
    sign = read_number(edit reader, symbol & 15)
    at = @pass(edit reader, at, symbol >> 4, edit block)
    if at > @last or sign.abs() > 1 { fail Problem.bad_pixels }
    block[at] = coefficient(sign * (1 << @shift))
    at += 1
  }

  if ended > 0 {
    _ = @pass(edit reader, at, block.size, edit block)
    ended -= 1
  }
}
