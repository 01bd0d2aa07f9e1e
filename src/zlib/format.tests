fn plain_adler32(bytes: [u8]) -> u32 {
  var low = 1, high = 0
  for byte in bytes {
    low = (low + byte) % 65_521
    high = (high + low) % 65_521
  }

  u32(high * 65_536 + low)
}

expect adler32("Wikipedia") == 0x11e6_0398

test "the vector checksum agrees with the plain one" (bytes: List<u8>, copies: u8) {
  repeated = bytes.first_items(100).repeat(copies)
  expect adler32(repeated) == plain_adler32(repeated)
}

test "the checksum's sums don't overflow" {
  bytes = List.filled(140_001, u8(255))
  expect adler32(bytes) == plain_adler32(bytes)
}

expect canonical_codes([2, 1, 3, 3]) == [0b01, 0b0, 0b011, 0b111]
expect canonical_codes([1, 1, 1]) is none
