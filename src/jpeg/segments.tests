test "a segment is read after its marker, however that's padded" {
  file = concat([List.filled(each(1, 3), u8(0xff)), [0xfe, 0, 4, 0xff, 0xd9, 0xff, 0xd9]])
  var input = Input { rest: file }
  expect input.marker() == :note(0xfe)
  expect input.body() == [0xff, 0xd9]
  expect input.marker() == :end
  expect input.marker() fails :cut_short
}

test "a stray byte, or a size that can't be right, is refused" {
  var input = Input { rest: [0, 1, 0xff, 0xd9] }
  expect input.marker() fails :bad_segment
  expect input.body() fails :bad_segment
  input = Input { rest: [0, 4, 1] }
  expect input.body() fails :cut_short
}

test "coded pixels lose their stuffed zeros, and end at a marker" {
  var input = Input { rest: [1, 0xff, 0, 0xff, 0, 0, 0xff, 0xd3, 2, 0xff, 0] }
  expect input.coded_bytes() == [1, 0xff, 0xff, 0]
  expect input.marker() == :restart(3)
  expect input.coded_bytes() fails :cut_short
}
