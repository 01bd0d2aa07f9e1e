fn header(width: u16, height: u16, factors: [u8], depth: u8 = 8) -> List<u8> {
  var body = concat([[depth], height.be_bytes(), width.be_bytes(), [u8(factors.size)]])
  for at, factor in factors { body.extend([u8(at + 1), factor, 0]) }
  body
}

test "a subsampled component has half the samples, rounded up" {
  frame = read_frame(header(33, 17, [0x22, 0x12, 0x11]), false)
  expect frame.components.map(part => frame.samples(part)) == [(33, 17), (17, 17), (17, 9)]
  expect frame.tiles() == (3, 2)
}

test "the kinds that aren't read are told from damage" {
  expect read_frame(header(8, 8, [0x11], depth: 12), false) fails :other_depth
  expect read_frame(header(8, 8, List.filled(each(2, 4), 0x11)), false) fails :other_colors
  expect read_frame(header(8, 8, [each(0x41, 0x13), 0x11, 0x11]), false) fails :other_sampling
  expect read_frame(header(8, 0, [0x11]), false) fails :late_height
}

test "a header that the standard doesn't allow is refused" {
  expect read_frame(header(0, 8, [0x11]), false) fails :bad_segment
  expect read_frame(header(8, 8, [each(0x01, 0x15)]), false) fails :bad_segment
  expect read_frame(header(8, 8, [0x11])[..each(0..9)], false) fails :bad_segment
}

type LongSide = u16 where it >= 2289

test "a JPEG of any shape is too large from just over 150 million pixels" (side: LongSide) {
  most = u16(150_000_000 / Int(side))
  expect read_frame(header(side, most, [0x11]), false).height == most
  expect read_frame(header(side, most + 1, [0x11]), false) fails :too_large
}
