fn sample() -> List<u8> {
  var file = signature.list()
  add_chunk(edit file, "tEXt", "hello")
  add_chunk(edit file, "IEND", "")
  file
}

test "chunks are read back, and bytes after the end are noticed" {
  file = sample()
  expect file.last_items(4) == [0xae, 0x42, 0x60, 0x82]
  expect split(file) == ([Chunk { name: "tEXt", body: "hello" }], false)
  expect split(concat([file, "x"])).1
}

test "a file that's foreign, cut short or damaged is refused" {
  var file = sample()
  expect split("%PDF-1.7 and so on") fails :not_png
  expect split(file[..each(8..file.size)]) fails :cut_short
  file[17] ^= 1
  expect split(file) fails :bad_checksum
}
