// JPEG's Huffman codes, which are read from the highest bit down.
import cursor/bits
import ./segments { Problem }

pub const max_code_bits = 16

// Codes of up to this many bits are decoded by one lookup.
const quick_bits = 10

// An entry of `quick` is a code's length times 256 plus its symbol, or 0 if the code is longer.
pub type Code { quick: [u16; 1 << quick_bits], definition: List<u8> }

// A definition has the number of codes of each length, and then the symbols in order.
pub fn Code.new(definition: [u8]) -> Code {
  var quick = [u16(0); 1 << quick_bits], next = 0, at = max_code_bits
  for length in 1..=max_code_bits {
    for _ in 0..definition[length - 1] {
      if next >= 1 << length { fail Problem.bad_segment }
      if length <= quick_bits {
        spare = quick_bits - length
        quick[next << spare..(next + 1) << spare].fill(u16(256 * length + definition[at]))
      }

      next += 1
      at += 1
    }

    next *= 2
  }

  Code { quick, definition }
}

// Returns the entry for a code of any length, by trying each length in turn.
fn Code.slow_entry(self, ahead: u64) -> u16 {
  var code = 0, at = max_code_bits
  for length in 1..=max_code_bits {
    code = code * 2 + Int((ahead >> (64 - length)) & 1)
    count = Int(@definition[length - 1])
    if code < count { return u16(256 * length + @definition[at + code]) }
    code -= count
    at += count
  }

  fail Problem.bad_pixels
}

pub inline fn Code.symbol(self, edit reader: bits.Reader) -> u8 {
  ahead = reader.peek()
  var entry = @quick[Int(ahead >> (64 - quick_bits))]
  if entry == 0 { entry = @slow_entry(ahead) }
  reader.skip(Int(entry >> 8))
  u8(entry & 255)
}
