import random
import ./inflate { Inflated, inflate }

fn expect_round_trip(bytes: [u8]) {
  stream = deflate(bytes)
  expect inflate(stream, bytes.size) == Inflated { bytes: copy bytes, input_used: stream.size }
}

test "pieces that repeat are read back" (pieces: List<(List<u8>, u8)>) {
  expect_round_trip(pieces.first_items(8).flat_map(((bytes, n)) => bytes.first_items(40).repeat(n)))
}

test "each length and distance has a symbol whose range holds it" {
  for length in 3..=max_match {
    index = length_index(length)
    expect 0 <= length - format.length_bases[index] < 1 << format.length_extra_bits(index)
  }

  for distance in 1..=max_distance {
    index = distance_index(distance)
    expect 0 <= distance - format.distance_bases[index] < 1 << format.distance_extra_bits(index)
  }
}

test "a repeat at the edge of the window is read back" {
  var rng = random.new(1)
  piece = rng.bytes(20)
  gap = each(max_distance - 1, max_distance, max_distance + 1) - piece.size
  expect_round_trip(concat([piece, List.filled(gap, u8(0)), piece]))
}

test "input that ends near a block's end is read back" {
  var rng = random.new(2)
  size = each(0, block_size - 1, block_size, block_size + 1)
  expect_round_trip(rng.bytes(size))
  expect_round_trip(List.filled(size, u8(7)))
}

test "very uneven counts still get a complete code of at most 15 bits" {
  code = Code.for_counts(List.filled_by(30, symbol => 1 << symbol))
  expect code.lengths.all(length => 1 <= length <= 15)
  expect code.lengths.sum(length => 1 << (15 - Int(length))) == 1 << 15
}

test "blank paper shrinks to almost nothing" {
  expect deflate(List.filled(100_000, u8(0))).size < 1000
}
