// Decompresses a zlib stream whose size is known beforehand, as an image's is.
import cursor/low_bits
import ./format { end_of_block, max_code_bits }

pub type Damaged {}

pub data Inflated { bytes: List<u8>, input_used: Size }

// The best that DEFLATE can do is 258 bytes in two bits.
const max_ratio = 1032

// Matches are copied 16 bytes at a time, which may write past their end.
const slack = 32

// Codes of up to this many bits are decoded by one lookup.
const quick_bits = 11

// An entry of `quick` is a symbol times 16 plus its code's length, or 0 if the code is longer.
type Decoder {
  quick: [u16; 1 << quick_bits] = [0; 1 << quick_bits],
  codes_of_length: [u16; 16] = [0; 16],
  symbols_by_code: List<u16> = [],
}

fn Decoder.new(lengths: [u8]) -> Decoder {
  codes = format.canonical_codes(lengths) else fail Damaged {}
  var decoder = Decoder {}
  for symbol, length in lengths {
    if length == 0 { continue }
    decoder.codes_of_length[length] += 1
    decoder.symbols_by_code.push(u16(symbol))
    if length > quick_bits { continue }
    for bits in Int(codes[symbol])..1 << quick_bits by 1 << Int(length) {
      decoder.quick[bits] = u16(symbol * 16 + length)
    }
  }

  decoder.symbols_by_code.sort_by_int(symbol => lengths[symbol])
  decoder
}

// Returns the entry for a code of any length, by trying each length in turn.
fn Decoder.slow_entry(self, bits: u64) -> u16 {
  var code = 0, shorter = 0
  for length in 1..=max_code_bits {
    code = code * 2 + Int((bits >> (length - 1)) & 1)
    count = Int(@codes_of_length[length])
    if code < count { return @symbols_by_code[shorter + code] * 16 + u16(length) }
    code -= count
    shorter += count
  }

  fail Damaged {}
}

// Reads zeros past the end of the data, so test `is_past_end` before trusting what was read.
type Bits { data: [u8], next: Int, buffer: u64 = 0, count: Int = 0 }

// Makes at least 56 bits ready, which is enough for a match's codes and extra bits.
inline fn Bits.refill(edit self) {
  low_bits.refill_padded(@data, edit @next, edit @buffer, edit @count)
}

inline fn Bits.read(edit self, width: Int) -> Int {
  value = @buffer & ((u64(1) << width) - 1)
  @buffer >>= width
  @count -= width
  Int(value)
}

inline fn Bits.symbol(edit self, decoder: Decoder) -> Int {
  var entry = decoder.quick[Int(@buffer & ((1 << quick_bits) - 1))]
  if entry == 0 { entry = decoder.slow_entry(@buffer) }
  @buffer >>= Int(entry & 15)
  @count -= Int(entry & 15)
  Int(entry >> 4)
}

fn Bits.next_whole_byte(self) -> Int { @next - @count / 8 }
fn Bits.is_past_end(self) -> Bool { @next_whole_byte() > @data.size }

fn fixed_decoders() -> (Decoder, Decoder) {
  lengths = List.filled_by(288, symbol => match symbol {
    144..=255 => u8(9)
    256..=279 => u8(7)
    else => u8(8)
  })

  (Decoder.new(lengths), Decoder.new(List.filled(30, u8(5))))
}

// Reads the header that gives a block's code for literals and lengths, and its code for distances.
fn read_decoders(edit bits: Bits) -> (Decoder, Decoder) {
  literal_count = bits.read(5) + 257
  total = literal_count + bits.read(5) + 1
  var header_lengths = [u8(0); 19]
  for symbol in format.header_order[..bits.read(4) + 4] {
    bits.refill()
    header_lengths[symbol] = u8(bits.read(3))
  }

  header = Decoder.new(header_lengths)
  var lengths = List<u8>()
  while lengths.size < total {
    bits.refill()
    match bits.symbol(header) {
      16 => {
        previous = lengths.last() else fail Damaged {}
        lengths.grow_by(3 + bits.read(2), previous)
      }
      17 => lengths.grow_by(3 + bits.read(3), 0)
      18 => lengths.grow_by(11 + bits.read(7), 0)
      length => lengths.push(u8(length))
    }
  }

  if lengths.size > total { fail Damaged {} }
  (Decoder.new(lengths[..literal_count]), Decoder.new(lengths[literal_count..]))
}

inline fn copy_match(edit out: [u8], at: Int, distance: Int, length: Int) {
  if distance >= 16 {
    for to in at..at + length by 16 { out.copy16(to - distance, to) }
  } else if distance == 1 {
    byte = out[at - 1]
    out[at..at + length].fill(byte)
  } else {
    for to in at..at + length { out[to] = out[to - distance] }
  }
}

// Decodes a block into `out` from `start` on, and returns where it ended.
fn read_block(edit input: Bits, decoders: (Decoder, Decoder), edit out: [u8], start: Size) -> Size {
  var bits = input, at = start  // A local copy can stay in registers.
  limit = out.size - slack
  loop {
    if at > limit { fail Damaged {} }
    bits.refill()
    var symbol = bits.symbol(decoders.0)
    if symbol < end_of_block {
      out[at] = u8(symbol)
      at += 1
      symbol = bits.symbol(decoders.0)
      if symbol < end_of_block {
        out[at] = u8(symbol)
        at += 1
        continue
      }

      bits.refill()
    }

    if symbol == end_of_block { break }
    length_index = symbol - 257
    length_base = format.length_bases.get(length_index) else fail Damaged {}
    length = length_base + bits.read(format.length_extra_bits(length_index))
    distance_index = bits.symbol(decoders.1)
    distance_base = format.distance_bases.get(distance_index) else fail Damaged {}
    distance = distance_base + bits.read(format.distance_extra_bits(distance_index))
    if distance > at or length > limit - at { fail Damaged {} }
    copy_match(edit out, at, distance, length)
    at += length
  }

  if at > limit { fail Damaged {} }
  input = bits
  at
}

fn read_stored_block(edit bits: Bits, edit out: [u8], start: Size) -> Size {
  from = bits.next_whole_byte()
  size = bits.data.le16(from) else fail Damaged {}
  stored = bits.data.slice(from + 4, from + 4 + size) else fail Damaged {}
  if bits.data.le16(from + 2) != ~size or size > out.size - slack - start { fail Damaged {} }
  out[start..start + size].copy_from(stored)
  bits = Bits { data: bits.data, next: from + 4 + size }
  start + size
}

// Fails unless `input` begins with a stream of exactly `size` bytes.
pub fn inflate(input: [u8], size: Size) -> Inflated {
  header = input.be16(0) else fail Damaged {}
  is_deflate = (header & 0x8f20) == 0x0800 and header % 31 == 0
  if not is_deflate or size / max_ratio > input.size { fail Damaged {} }

  var out = List.filled(size + slack, u8(0)), at: Size = 0, bits = Bits { data: input, next: 2 }
  loop {
    bits.refill()
    is_last = bits.read(1) == 1
    at = match bits.read(2) {
      0 => read_stored_block(edit bits, edit out, at)
      1 => read_block(edit bits, fixed_decoders(), edit out, at)
      2 => {
        decoders = read_decoders(edit bits)
        read_block(edit bits, decoders, edit out, at)
      }
      else => fail Damaged {}
    }

    if bits.is_past_end() { fail Damaged {} }
    if is_last { break }
  }

  out.truncate(size)
  if at != size or input.be32(bits.next_whole_byte()) != format.adler32(out) { fail Damaged {} }
  Inflated { bytes: out, input_used: bits.next_whole_byte() + 4 }
}
