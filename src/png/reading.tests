import ../zlib/deflate { deflate }

fn header(width: u32, height: u32, depth: u8, color_type: u8, interlace: u8 = 0) -> List<u8> {
  concat([width.be_bytes(), height.be_bytes(), [depth, color_type, 0, 0, interlace]])
}

// `stored` is the rows, each after its filter's byte.
fn png(head: [u8], stored: [u8], others: [Chunk] = []) -> List<u8> {
  var file = chunks.signature.list()
  chunks.add_chunk(edit file, "IHDR", head)
  for chunk in others { chunks.add_chunk(edit file, chunk.name, chunk.body) }
  for piece in deflate(stored).chunks(50) { chunks.add_chunk(edit file, "IDAT", piece) }
  chunks.add_chunk(edit file, "IEND", "")
  file
}

fn planes_of(file: [u8]) -> List<(Channel, Rows)> {
  read_png(file).page.planes.map(plane => (plane.channel, plane.rows))
}

test "each channel gets a plane" {
  expect planes_of(png(header(2, 1, 8, 6), [0, 1, 2, 3, 4, 5, 6, 7, 8]))
    == [(:red, [[1, 5]]), (:green, [[2, 6]]), (:blue, [[3, 7]]), (:alpha, [[4, 8]])]
}

test "both bytes of a 16-bit sample are kept, and a key has to match both" {
  file = png(header(2, 1, 16, 0), [0, 1, 2, 1, 3], [Chunk { name: "tRNS", body: [1, 2] }])
  expect planes_of(file)
    == [(:gray, [[1, 1]]), (:gray, [[2, 3]]), (:alpha, [[0, 255]]), (:alpha, [[0, 255]])]
  expect read_png(file).page.planes.map(plane => plane.is_low_byte) == [false, true, false, true]
}

test "shallow gray is stretched, after it's compared with the key" {
  file =
    png(header(5, 1, 2, 0), [0, 0b0001_1011, 0b0100_0000], [Chunk { name: "tRNS", body: [0, 1] }])
  expect planes_of(file) == [(:gray, [[0, 85, 170, 255, 85]]), (:alpha, [[255, 0, 255, 255, 0]])]
}

test "a palette is expanded, and its indexes are kept" {
  others = [Chunk { name: "PLTE", body: [9, 9, 9, 9, 9, 9] }, Chunk { name: "tRNS", body: [7] }]
  expect planes_of(png(header(2, 1, 1, 3), [0, 0b0100_0000], others))
    == [(:gray, [[9, 9]]), (:alpha, [[7, 255]]), (:palette_index, [[0, 1]])]
  expect read_png(png(header(1, 1, 8, 3), [0, 2], others)) fails :bad_palette
  expect read_png(png(header(1, 1, 8, 3), [0, 0])) fails :bad_palette
}

test "an interlaced page is put back in order" {
  stored: [u8] = [0, 1, 0, 3, 0, 7, 9, 0, 2, 0, 8, 0, 4, 5, 6]
  expect planes_of(png(header(3, 3, 8, 0, interlace: 1), stored))
    == [(:gray, [[1, 2, 3], [4, 5, 6], [7, 8, 9]])]
}

test "hints are kept, and other chunks are extra data" {
  gamma = Chunk { name: "gAMA", body: [0, 0, 177, 143] }
  plain = read_png(png(header(1, 1, 8, 0), [0, 0], [gamma]))
  expect plain.hints.bodies.get(:gamma) == gamma.body and not plain.has_extra_data

  other = Chunk { name: each("tEXt", "eXIf", "fdAT", "gAMA", "pHYs", "PLTE"), body: "name" }
  picture = read_png(png(header(1, 1, 8, 0), [0, 0], [gamma, other]))
  expect picture.hints.bodies == plain.hints.bodies and picture.has_extra_data
}

fn has_extra_data(head: [u8], stored: [u8], name: Str, body: [u8]) -> Bool {
  read_png(png(head, stored, [Chunk { name, body }])).has_extra_data
}

test "a palette's unused colors and twin entries are extra data, but its padding isn't" {
  (head, stored) = (header(2, 1, 8, 3), [u8(0), 0, 1])
  used = [u8(9), 0, 0, 200, 210, 220]
  expect not has_extra_data(head, stored, "PLTE", concat([used, [0, 0, 0, 7, 7, 7]]))
  expect has_extra_data(head, stored, "PLTE", concat([used, "Jane Doe."]))
  expect has_extra_data(head, stored, "PLTE", [255, 255, 255, 255, 255, 255])
}

test "a transparent color that no pixel has is extra data" {
  expect has_extra_data(header(1, 1, 16, 2), [0, 1, 2, 3, 4, 5, 6], "tRNS", "J. Doe")
  expect not has_extra_data(header(1, 1, 16, 2), [0, 1, 2, 3, 4, 5, 6], "tRNS", [1, 2, 3, 4, 5, 6])
}

test "so are bytes after the pixels' stream, or in the last chunk" {
  var file = chunks.signature.list()
  (after_stream, in_end) = each(("", ""), ("name", ""), ("", "name"))
  chunks.add_chunk(edit file, "IHDR", header(1, 1, 8, 0))
  chunks.add_chunk(edit file, "IDAT", concat([deflate([0, 0]), after_stream]))
  chunks.add_chunk(edit file, "IEND", in_end)
  expect read_png(file).has_extra_data == (after_stream != in_end)
}

test "rows that the header leaves out, or only pretends to have, are refused" {
  expect read_png(png(header(1, 1, 8, 0), [0, 1, 0, 2])) fails :bad_pixels
  expect read_png(png(header(15_000, 10_000, 16, 6), [0])) fails :bad_pixels
  expect read_png(png(header(0x7fff_ffff, each(1, 0x7fff_ffff), 16, 6), [0])) fails :too_large
}

test "a header or a chunk that the standard doesn't have is refused" {
  expect read_png(png(header(each(0, 1 << 31), 1, 8, 0), [0])) fails :bad_header
  expect read_png(png(header(1, 1, 4, 2), [0])) fails :bad_header
  expect read_png(
    png(header(1, 1, 8, 0), [0, 0], [Chunk { name: "CgBI", body: "" }])
  ) fails :unknown_chunk
}

type Small = u8 where it <= 4

// The checksums are right, so that the damage reaches the code behind them.
test "any contents are read in full or refused" (
  size: (Small, Small),
  is_interlaced: Bool,
  stored: List<Small>,
  palette: List<u8>,
  key: List<u8>?,
) {
  var others = [Chunk { name: "PLTE", body: palette }].list()
  if key is some(body) { others.push(Chunk { name: "tRNS", body }) }
  head = header(size.0, size.1, each(1, 4, 8, 16), each(0, 2, 3, 4, 6), u8(Int(is_interlaced)))
  parsed = read_header(Chunk { name: "IHDR", body: head }) catch _ { return }
  var rows = stored
  rows.grow_to(1000, 0)
  rows.truncate(parsed.passes().sum(pass => pass.height * (pass.row_size + 1)))
  picture = read_png(png(head, rows, others)) catch :bad_palette { return }
  for plane in picture.page.planes {
    expect plane.rows.size == size.1 and plane.rows.all(row => row.size == size.0)
  }
}

type Extra = acTL | fcTL | fdAT | tEXt | acTl

test "a file is refused as animated just when it has an acTL chunk, wherever that is" (
  before: List<Extra>,
  after: List<Extra>,
  body: List<u8>,
) {
  var file = chunks.signature.list()
  chunks.add_chunk(edit file, "IHDR", header(1, 1, 8, 0))
  for extra in before { chunks.add_chunk(edit file, extra.name, body) }
  chunks.add_chunk(edit file, "IDAT", deflate([0, 7]))
  for extra in after {
    chunks.add_chunk(edit file, extra.name, concat([body, "acTL"]))
  }

  chunks.add_chunk(edit file, "IEND", "")
  if (before + after).has(:acTL) {
    expect read_png(file) fails :animated
  } else {
    expect planes_of(file) == [(:gray, [[7]])]
  }
}

type Side = u32 where 1 <= it <= 100_000

// There are no pixels behind the header, so a page that isn't too large is damaged.
test "a page of any shape is too large from just over 150 million pixels, or 100,000 a side" (
  side: Side,
) {
  (depth, color_type) = each((u8(1), u8(0)), (8, 3), (16, 6))
  most = min(150_000_000 / side, 100_000)
  for (width, height) in [(side, most), (most, side)] {
    expect read_png(png(header(width, height, depth, color_type), [0])) fails :bad_pixels
  }

  for (width, height) in [(side, most + 1), (most + 1, side)] {
    expect read_png(png(header(width, height, depth, color_type), [0])) fails :too_large
  }
}

test "a longer side is too large, however narrow the page is" (beyond: Side) {
  long = each(u32(100_001), 100_000 + beyond, 15_000_000, 150_000_000)
  (width, height) = each((u32(1), long), (long, u32(1)))
  expect read_png(png(header(width, height, 1, 0), [0])) fails :too_large
}
