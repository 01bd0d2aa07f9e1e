test "a segment can define several tables, with steps of one byte or two" {
  var tables = Tables()
  tables.add_quantization(concat([[0], [u8(9); 64], [0x13], [u8(1); 128]]))
  expect tables.steps(0) == [9; 64] and tables.steps(3) == [257; 64]
  tables.add_quantization(concat([[3], [u8(2); 64]]))
  expect tables.steps(3) == [2; 64]
}

test "a table that's missing, misnumbered or too short is refused" {
  var tables = Tables()
  one_code = concat([[0x10, 1], [u8(0); 15], [7]])
  tables.add_huffman(one_code)
  _ = tables.code(:ac, 0)
  expect tables.code(:dc, 0) fails :bad_segment
  expect tables.steps(0) fails :bad_segment
  expect tables.add_huffman(one_code[..each(1..18)]) fails :bad_segment
  expect tables.add_quantization(concat([[each(u8(4), 0x20)], [u8(1); 128]])) fails :bad_segment
}
