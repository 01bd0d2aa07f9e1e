import ../geometry { rect }
import ./making { gray_jpeg, jfif, orientation_note, segment }

// samples/make_jpegs.c made these, with libjpeg.
const samples: [(Str, [u8])] = embed "../samples/jpeg/"

fn sample(name: Str) -> List<u8> {
  (samples.first_where(file => file.0 == name) else panic("there's no such sample")).1.list()
}

fn sample_names() -> List<Text> { samples.filter_map(file => file.0.strip_suffix(".jpg")) }

test "each sample has exactly the pixels that libjpeg reads from it" {
  name = each(sample_names())
  picture = read_jpeg(sample("{name}.jpg"))
  (width, height) = if name.ends_with("cropped") { (34, 20) } else { (35, 21) }
  var pixels = List<u8>()
  for y in 0..height {
    for x in 0..width {
      pixels.extend(picture.page.planes.map(plane => plane.rows[y][x]))
    }
  }

  expect pixels == sample("{name}.pixels") and not picture.has_extra_data
  expect (picture.page.width, picture.page.height) == (width, height)
  for plane in picture.page.planes {
    expect plane.rows.size == height and plane.rows.all(row => row.size == width)
  }
}

fn marker_at(file: [u8], code: u8) -> Int { file.find_bytes([0xff, code]) else panic("it has one") }

test "a file that's cut short anywhere is refused" {
  file = sample("{each(sample_names())}.jpg")
  for size in 2..file.size { expect read_jpeg(file[..size]) fails Problem }
}

test "so is one that was cut within a scan, and then given an end" {
  file = sample("{each(sample_names())}.jpg")
  for size in file.size - 9..file.size - 2 {
    expect read_jpeg(concat([file[..size], [0xff, 0xd9]])) fails Problem
  }

  expect read_jpeg(concat([file[..marker_at(file, 0xda)], [0xff, 0xd9]])) fails :cut_short
}

test "a progressive file that ends properly without its later scans is read" {
  file = sample(each("gray-progressive.jpg", "420-progressive.jpg"))
  var rest = file[marker_at(file, 0xda) + 2..], cuts = 0
  while rest.find_bytes([0xff, 0xc4]) is some(at) {
    page = read_jpeg(concat([file[..file.size - rest.size + at], [0xff, 0xd9]])).page
    expect (page.width, page.height) == (35, 21) and page != read_jpeg(file).page
    rest = rest[at + 2..]
    cuts += 1
  }

  expect cuts >= 4
}

test "a restart that's missing, out of turn or late is damage" {
  file = sample("420-restarts.jpg")
  at = marker_at(file, 0xd0)
  instead = each(List<u8>(), [0xff, 0xd1], [7, 0xff, 0xd0])
  expect read_jpeg(concat([file[..at], instead, file[at + 2..]])) fails :bad_pixels
}

test "a scan can't be sent again, with another picture" {
  file = sample(each("gray.jpg", "gray-progressive.jpg"))
  again = file[marker_at(file, 0xc4)..]
  expect read_jpeg(concat([file[..file.size - 2], again])) fails :bad_segment
}

test "a frame of another kind is unsupported" {
  var file = gray_jpeg(8, 8, [])
  file[marker_at(file, 0xc0) + 1] = each(0xc3, 0xc5, 0xc6, 0xc7, 0xc9, 0xca, 0xcb, 0xcf, 0xf7)
  expect read_jpeg(file) fails :other_coding
}

test "a header is too large, or too large for its file, before any pixel is read" {
  var file = gray_jpeg(8, 8, [])
  at = marker_at(file, 0xc0) + 5
  file.store_be16(at, 10_000)
  file.store_be16(at + 2, 15_000)
  expect read_jpeg(file) fails :cut_short
  file.store_be16(at + 2, 15_001)
  expect read_jpeg(file[..at + 8]) fails :too_large
}

test "what cameras get wrong, and viewers ignore, is still read" {
  file = gray_jpeg(24, 8, [(rect(8, 0, 8, 8), 30)])
  var odd = concat([file[..file.size - 2], [0xff, 0xd0, 0xff, 0xff, 0xd9]])
  odd[marker_at(odd, 0xda) + 8] = 0
  expect read_jpeg(odd) == read_jpeg(file)
}

test "a file with any bytes changed is read in full or refused" (changes: List<(u16, u8)>) {
  var file = sample("{each(sample_names())}.jpg")
  for (place, byte) in changes.first_items(3) { file[Int(place) % file.size] = byte }
  page = (read_jpeg(file).page) catch Problem(_) { return }
  for plane in page.planes {
    expect plane.rows.size == page.height and plane.rows.all(row => row.size == page.width)
  }
}

fn adobe(more: [u8] = []) -> List<u8> {
  segment(0xee, concat(["Adobe", [0, 100, 0, 0, 0, 0, 0], more]))
}

fn inserted(file: [u8], at: Int, bytes: [u8]) -> List<u8> {
  concat([file[..at], bytes, file[at..]])
}

test "one plain header of each kind isn't extra data" {
  notes = each(List<u8>(), jfif(), jfif(1, 300, 300), adobe(), jfif() + adobe())
  expect not read_jpeg(gray_jpeg(8, 8, [], notes)).has_extra_data
}

test "a header with more in it is, and so is a second one" {
  with_thumbnail = segment(0xe0, concat([jfif()[4..16], [1, 1, 9, 9, 9]]))
  with_words = segment(0xe0, concat([jfif()[4..], "Jane"]))
  notes = each(with_thumbnail, with_words, adobe("Jane"), jfif() + jfif(), adobe() + adobe())
  expect read_jpeg(gray_jpeg(8, 8, [], notes)).has_extra_data
}

test "any other note is extra data, wherever it is, and changes nothing else" (body: List<u8>) {
  file = sample("420-progressive.jpg")
  note = segment(each(0xe0, 0xe1, 0xe2, 0xed, 0xee, 0xfe), concat(["?", body]))
  at = each(2, marker_at(file, 0xda), file.size - 2, file.size)
  expect read_jpeg(inserted(file, at, note)) == Picture { ..read_jpeg(file), has_extra_data: true }
}

test "so is a thumbnail, though it has markers of its own, and bytes after a scan or the end" {
  (file, thumbnail) = (sample("444.jpg"), sample("gray.jpg"))
  changed = each(
    inserted(file, 2, segment(0xe0, concat(["JFXX\0", [0x10], thumbnail]))),
    inserted(file, file.size - 2, "Jane Doe"),
    inserted(file, file.size - 2, jfif(1, 300, 300)),
    file + thumbnail,
    file + [0],
  )
  expect read_jpeg(changed) == Picture { ..read_jpeg(file), has_extra_data: true }
}

fn resolution_of(notes: [u8]) -> (u32, u32, u8)? {
  picture = read_jpeg(gray_jpeg(8, 8, [], notes))
  body = try picture.hints.bodies.get(:resolution)
  (body.load_be32(0), body.load_be32(4), body[8])
}

test "the resolution is passed on in PNG's units" {
  expect resolution_of(jfif(1, 300, 72)) == (11_811, 2835, 1)
  expect resolution_of(jfif(2, 118, 59)) == (11_800, 5900, 1)
  expect resolution_of(jfif(0, 2, 1)) == (2, 1, 0)
  expect resolution_of(each(List<u8>(), jfif(), jfif(0, 72, 72), jfif(1, 0, 300))) is none
}

test "one that no page has is extra data, and is left out" {
  notes = each(jfif(1, 0x4a61, 0x6e65), jfif(2, 4001, 100), jfif(3, 300, 300))
  expect resolution_of(notes) is none and read_jpeg(gray_jpeg(8, 8, [], notes)).has_extra_data
}

test "a table that no scan uses is extra data, even if it's replaced by one that is" {
  words = "The source is Jane Doe, floor 3.".repeat(2)
  number = each(u8(0), 1, 3)
  unused = each(
    segment(0xdb, concat([[number], words])),
    segment(0xc4, concat([[0x10 + number], [u8(0); 15], [64], words])),
  )
  expect read_jpeg(gray_jpeg(8, 8, [], unused)).has_extra_data
}

// Each of a sample's segments that has the given marker, and defines a table for color.
fn color_tables(file: [u8], code: u8) -> List<u8> {
  var input = Input { rest: file[2..] }, found = List<u8>()
  while input.rest[1] != 0xda {
    is_wanted = input.rest[1] == code
    _ = input.marker()
    body = input.body()
    if is_wanted and body[0] % 16 == 1 { found.extend(segment(code, body)) }
  }

  found
}

test "the usual tables for color aren't extra data in a gray file, and nor is a flat one" {
  file = sample(each("444.jpg", "420-cropped.jpg"))
  flat = segment(0xdb, concat([[1], [u8(1); 64]]))
  unused = each(color_tables(file, 0xdb), color_tables(file, 0xc4), flat)
  expect unused.size > 0 and not read_jpeg(gray_jpeg(8, 8, [], unused)).has_extra_data
}

test "a page is turned by its first orientation, and so is its resolution" {
  (file, orientation) = (sample("420-restarts.jpg"), each(1..9))
  notes = orientation_note(u8(orientation)) + orientation_note(3)
  picture = read_jpeg(inserted(file, 2, notes))
  expect picture.page == upright(read_jpeg(file).page, orientation)
  expect picture.has_extra_data and not picture.asks_for_turn
  expect resolution_of(jfif(2, 100, 50) + notes)
    == if picture.page.width == 35 { (10_000, 5000, 1) } else { (5000, 10_000, 1) }
}

test "an orientation that EXIF doesn't have is ignored" {
  file = sample("gray.jpg")
  expect read_jpeg(inserted(file, 2, orientation_note(each(0, 9)))).page == read_jpeg(file).page
}
