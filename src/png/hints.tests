fn numbers(values: [u32]) -> List<u8> { values.flat_map(value => value.be_bytes().list()) }

fn is_taken(name: Str, body: [u8]) -> Bool {
  var hints = Hints()
  is_added = hints.add(name, body)
  expect hints.bodies.values() == if is_added { [body.list()].list() } else { [] }
  is_added
}

test "what scanners and editors write is passed on" {
  expect is_taken("pHYs", concat([numbers([each(1, 8031, 188_976), 3858]), [each(u8(0), 1)]]))
  expect is_taken("gAMA", numbers([each(45_455, 55_556, 100_000)]))
  expect is_taken("sRGB", [each(u8(0), 3)])
  expect is_taken("cHRM", numbers([31270, 32900, 64000, 33000, 21000, 71000, 15000, 6000]))
  expect is_taken("cHRM", numbers([31269, 32899, 63999, 33001, 30000, 60000, 15000, 5999]))
}

test "a hint that holds text isn't passed on" {
  hint = each(Hint.all)
  expect not is_taken(hint.chunk_name, "The source is Jane Doe, floor 3.".bytes[..hint.size])
}

test "nor are primaries that spell a word between their zeros" {
  expect not is_taken("cHRM", numbers("Jane Doe".bytes.map(letter => u32(letter))))
}

test "nor are standard primaries with one number changed" {
  var values: List<u32> = [31270, 32900, 64000, 33000, 30000, 60000, 15000, 6000]
  values[each(0..8)] += 2
  expect not is_taken("cHRM", numbers(values))
}
