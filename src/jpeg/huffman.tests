// It has one code of each length: 0, 10, 110 and so on. Each one's symbol is its length.
fn longest_code() -> Code {
  Code(concat([[u8(1); 16], List.filled_by(16, at => u8(at + 1))]))
}

type Length = Int where 1 <= it <= 16

test "codes of every length are read" (lengths: List<Length>) {
  var writer = bits.Writer.new()
  for length in lengths { writer.put((1 << length) - 2, length) }
  (coded, code) = (writer.finish(), longest_code())
  var reader = bits.reader(coded)
  for length in lengths { expect code.symbol(edit reader) == length }
}

test "bits that are no code are refused" {
  var reader = bits.reader([0xff, 0xff, 0])
  expect longest_code().symbol(edit reader) fails Problem.bad_pixels
}

test "so are more codes than their lengths have room for" {
  expect Code(concat([[1, 3], [u8(0); 14], [1, 2, 3, 4]])) fails :bad_segment
}
