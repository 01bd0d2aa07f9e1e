// Compresses filtered image rows as a zlib stream. A scan is mostly noise, where short matches cost
// more than they save, or blank paper, where matches are long. So this only looks for matches of 8
// bytes or more, with one probe, and leaves the rest to Huffman codes.
import cursor/low_bits
import ./format { end_of_block, max_code_bits, max_distance, max_match }

const block_size = 1 << 18
const hash_bits = 14
const min_match = 8

data Match { at: Size, length: Int, distance: Int }

fn length_index(length: Int) -> Int {
  if length == max_match { return 28 }
  extra_bits = max((length - 3).bit_width() - 3, 0)
  4 * extra_bits + ((length - 3) >> extra_bits)
}

fn distance_index(distance: Int) -> Int {
  extra_bits = max((distance - 1).bit_width() - 2, 0)
  2 * extra_bits + ((distance - 1) >> extra_bits)
}

// Counts how many bytes from `at` on, and before `end`, repeat those at `from`.
inline fn match_length(input: [u8], from: Size, at: Size, end: Size) -> Int {
  limit = min(end - at, max_match)
  var length = min_match
  while length + 8 <= limit {
    difference = input.load_le64(from + length) ^ input.load_le64(at + length)
    if difference != 0 { return length + difference.trailing_zeros() / 8 }
    length += 8
  }

  while length < limit and input[from + length] == input[at + length] { length += 1 }
  length
}

// `last_seen` has the latest position for each hash of 8 bytes.
fn find_matches(input: [u8], start: Size, end: Size, edit last_seen: [Size]) -> List<Match> {
  var matches = List<Match>(), at = start, misses = 0
  while at + min_match <= end {
    word = input.load_le64(at)
    from = replace(edit last_seen[Int((word *% 0x9e37_79b9_7f4a_7c15) >> (64 - hash_bits))], at)
    if 0 < at - from <= max_distance and input.load_le64(from) == word {
      length = match_length(input, from, at, end)
      matches.push(Match { at, length, distance: at - from })
      at += length
      misses = 0
    } else {
      // The longer it has been since a match, the faster this skips ahead.
      misses += 1
      at += 1 + misses / 16
    }
  }

  matches
}

// Returns the depth of each leaf in a Huffman tree, given at least two weights in rising order.
fn huffman_depths(leaves: [Int]) -> List<Int> {
  // Nodes are made in rising order of weight too, so the lightest is at the front of either list.
  var weights = leaves.list(), parents = List.filled(2 * leaves.size - 1, 0)
  var next_leaf = 0, next_node = leaves.size
  for parent in leaves.size..parents.size {
    var total = 0
    for _ in 0..2 {
      is_leaf_lighter = next_leaf < leaves.size
        and (next_node == parent or weights[next_leaf] <= weights[next_node])
      edit child = if is_leaf_lighter { next_leaf } else { next_node }
      total += weights[child]
      parents[child] = parent
      child += 1
    }

    weights.push(total)
  }

  var depths = List.filled(parents.size, 0)
  for node in reverse 0..parents.size - 1 { depths[node] = depths[parents[node]] + 1 }
  depths.truncate(leaves.size)
  depths
}

type Code { lengths: List<u8>, bits: List<u16> }

fn Code.of_lengths(take lengths: List<u8>) -> Code {
  bits = format.canonical_codes(lengths) else panic("a Huffman tree's leaves always fit")
  Code { lengths, bits }
}

fn Code.for_counts(counts: [Int]) -> Code {
  // The first two symbols always get a code, since a tree needs two leaves.
  var symbols = List.filled_by(counts.size, symbol => symbol)
  symbols.retain(symbol => symbol < 2 or counts[symbol] > 0)
  symbols.sort_by_int(symbol => counts[symbol])

  // Evening out the weights makes the tree shallower, until it fits.
  var weights = symbols.map(symbol => max(counts[symbol], 1)), depths = huffman_depths(weights)
  while depths.any(depth => depth > max_code_bits) {
    for edit weight in weights { weight = weight / 2 + 1 }
    depths = huffman_depths(weights)
  }

  var lengths = List.filled(counts.size, u8(0))
  for at, symbol in symbols { lengths[symbol] = u8(depths[at]) }
  Code.of_lengths(lengths)
}

// `out` is kept long enough for the block that's being written.
type Writer { out: List<u8>, at: Int, word: u64 = 0, count: Int = 0 }

fn Writer.put(edit self, value: Int, width: Int) {
  low_bits.add_bits(edit @word, edit @count, u64(value), width)
  low_bits.flush_bytes(edit @out, edit @at, edit @word, edit @count)
}

fn Writer.put_symbol(edit self, code: Code, symbol: Int) {
  @put(code.bits[symbol], code.lengths[symbol])
}

// Three codes fit in the word at a time.
fn Writer.put_literals(edit self, code: Code, literals: [u8]) {
  lengths = code.lengths[..256]
  bits = code.bits[..256]
  var at = @at, word = @word, count = @count
  for first in 0..literals.size - 2 by 3 {
    for k in 0..3 {
      byte = literals[first + k]
      word |= u64(bits[byte]) <<% count
      count += lengths[byte]
    }

    low_bits.flush_bytes(edit @out, edit at, edit word, edit count)
  }

  (@at, @word, @count) = (at, word, count)
  for byte in literals.last_items(literals.size % 3) { @put_symbol(code, byte) }
}

// Each length is written in four bits. Packing them would only save some 100 bytes in a block.
fn Writer.put_header(edit self, literals: Code, distances: Code, is_last: Bool) {
  @put(Int(is_last), 1)
  @put(2, 2)
  @put(literals.lengths.size - 257, 5)
  @put(distances.lengths.size - 1, 5)
  @put(format.header_order.size - 4, 4)
  header = Code.of_lengths(List.filled_by(19, symbol => if symbol < 16 { u8(4) } else { 0 }))
  for symbol in format.header_order { @put(header.lengths[symbol], 3) }
  for length in literals.lengths + distances.lengths { @put_symbol(header, length) }
}

// Returns the code for literals and lengths, and the code for distances.
fn codes_for(input: [u8], start: Size, matches: [Match]) -> (Code, Code) {
  var literals = [0; 286], distances = [0; 30], at = start
  for found in matches {
    for byte in input[at..found.at] { literals[byte] += 1 }
    literals[257 + length_index(found.length)] += 1
    distances[distance_index(found.distance)] += 1
    at = found.at + found.length
  }

  for byte in input[at..] { literals[byte] += 1 }
  literals[end_of_block] = 1
  (Code.for_counts(literals), Code.for_counts(distances))
}

// Writes `input` from `start` to its end.
fn Writer.put_block(edit self, input: [u8], start: Size, matches: [Match], is_last: Bool) {
  // No byte takes more than 15 bits, and the header is under 200 bytes.
  @out.grow_to(@at + 2 * (input.size - start) + 256, 0)
  (literals, distances) = codes_for(input, start, matches)
  @put_header(literals, distances, is_last)
  var at = start
  for found in matches {
    @put_literals(literals, input[at..found.at])
    length = length_index(found.length)
    @put_symbol(literals, 257 + length)
    @put(found.length - format.length_bases[length], format.length_extra_bits(length))
    distance = distance_index(found.distance)
    @put_symbol(distances, distance)
    @put(found.distance - format.distance_bases[distance], format.distance_extra_bits(distance))
    at = found.at + found.length
  }

  @put_literals(literals, input[at..])
  @put_symbol(literals, end_of_block)
}

pub fn deflate(input: [u8]) -> List<u8> {
  var writer = Writer { out: [0x78, 0x01], at: 2 }, last_seen = List.filled(1 << hash_bits, Size(0))
  for start in 0..max(input.size, 1) by block_size {
    end = min(start + block_size, input.size)
    matches = find_matches(input, start, end, edit last_seen)
    writer.put_block(input[..end], start, matches, is_last: end == input.size)
  }

  writer.put(0, 7)  // This pushes out a last partial byte.
  var out = take writer.out
  out.truncate(writer.at)
  out.put_be32(format.adler32(input))
  out
}
