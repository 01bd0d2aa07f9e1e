// The streams here were made by the C zlib.
import codec

const sentence = "the quick brown fox, the quick brown fox, aaaaaaaaaaaa abababababab"

const stored = """
  7801014300bcff74686520717569636b2062726f776e20666f782c2074686520717569636b2062726f776e20666f782c
  20616161616161616161616161206162616261626162616261623957183d
  """

const fixed = """
  78012bc94855282ccd4cce56482aca2fcf5348cbafd05128c1269888041412931010003957183d
  """

// Its letters occur 1, 2, 3, 5, 8 … times, so the rarest have codes too long for one lookup.
const long_codes = """
  780105c181a16c49922c37d9f877fadd3a196ed05f1c02ffdffffb7ffff77ffff7bffffdef7ffffbefbffffefbefbfff
  fefbf7efdfbf7ffffefdfbf7efdfbf7f7f7f7f7f7f7f7f7f7f7f7f7f7f7f7f7f7f7f7f7f7fbfdfeff7fbfd7ebfdfeff7
  fbfd7ebfdfeff7fbfd7ebfdfeff7fbfd7ebfdff77ddff77ddff77ddff77ddff77ddff77ddff77ddff77ddff77ddff77d
  dff77ddff77ddff77ddff77defbdf7de7befbdf7de7befbdf7de7befbdf7de7befbdf7de7befbdf7de7befbdf7de7bef
  bdf7de7befbdf7de7befbdf7de7befbdf7de7befeeeeeeeeeeeeeeeeeeeeeeeeeeeeeeeeeeeeeeeeeeeeeeeeeeeeeeee
  eeeeeeeeeeeeeeeeeeeeeeeeeeeeeeeeeeeeeeeeeeeeeeeeeeeeeeeeeeeeeeeeeeeeeeeeeeeeeeeeeeeeee6edbb66ddb
  b66ddbb66ddbb66ddbb66ddbb66ddbb66ddbb66ddbb66ddbb66ddbb66ddbb66ddbb66ddbb66ddbb66ddbb66ddbb66ddb
  b66ddbb66ddbb66ddbb66ddbb66ddbb66ddbb66ddbb66ddbb66ddbb66ddbb66ddbb66d55555555555555555555555555
  555555555555555555555555555555555555555555555555555555555555555555555555555555555555555555555555
  555555555555555555555555555555555555555555555555555555555555555555010000000000000000000000000000
  000000000000000000000000000000000000000000000000000000000000000000000000000000000000000000000000
  00000000000000000000000000f0ff030887dc11
  """

fn stream(hex: Str) -> List<u8> { codec.from_hex(hex.replace("\n", "")) else panic("it's hex") }

test "stored and fixed blocks are read, and bytes after the stream are left alone" {
  input = stream(each(stored, fixed))
  expect inflate(concat([input, "more"]), sentence.size)
    == Inflated { bytes: copy sentence.bytes, input_used: input.size }
}

test "long codes are read" {
  var expected = List<u8>(), count = 1, next = 2
  for letter in 0..14 {
    expected.grow_by(count, u8(65 + letter))
    (count, next) = (next, count + next)
  }

  expect inflate(stream(long_codes), expected.size).bytes == expected
}

test "a stream of another size is refused" {
  size = each(0, sentence.size - 1, sentence.size + 1, 1 << 50)
  expect inflate(stream(each(stored, fixed)), size) fails Damaged {}
}

test "a stream that's cut short is refused" {
  input = stream(fixed)
  expect inflate(input[..each(0..input.size)], sentence.size) fails Damaged {}
}

// The bytes themselves can differ, since Adler-32 can't tell LLL from KNK. PNG's CRC catches that.
test "a damaged stream is refused, or else has the right size and checksum" (at: u16, byte: u8) {
  var input = stream(long_codes)
  expected = inflate(input, 1595).bytes
  index = Int(at) % input.size
  input[index] = byte
  inflated = inflate(input, 1595) catch _ { return }
  expect inflated.bytes.size == expected.size
  expect format.adler32(inflated.bytes) == format.adler32(expected)
}
