import ../geometry { rect }
import ./making { gray_jpeg }

// samples/make_jpegs.c made these, with libjpeg.
const samples: [(Str, [u8])] = embed "../samples/jpeg/"

fn sample(name: Str) -> List<u8> {
  (samples.first_where(file => file.0 == name) else panic("there's no such sample")).1.list()
}

fn sample_names() -> List<Text> { samples.filter_map(file => file.0.strip_suffix(".jpg")) }

test "each sample has exactly the pixels that libjpeg reads from it" {
  name = each(sample_names())
  picture = read_jpeg(sample("{name}.jpg"))
  (width, height) = if name.ends_with("cropped") { (34, 20) } else { (35, 21) }
  var pixels = List<u8>()
  for y in 0..height {
    for x in 0..width {
      pixels.extend(picture.page.planes.map(plane => plane.rows[y][x]))
    }
  }

  expect pixels == sample("{name}.pixels") and not picture.has_extra_data
  expect (picture.page.width, picture.page.height) == (width, height)
  for plane in picture.page.planes {
    expect plane.rows.size == height and plane.rows.all(row => row.size == width)
  }
}

fn marker_at(file: [u8], code: u8) -> Int { file.find_bytes([0xff, code]) else panic("it has one") }

test "a file that's cut short anywhere is refused" {
  file = sample("{each(sample_names())}.jpg")
  for size in 2..file.size { expect read_jpeg(file[..size]) fails Problem }
}

test "so is one that was cut within a scan, and then given an end" {
  file = sample("{each(sample_names())}.jpg")
  for size in file.size - 9..file.size - 2 {
    expect read_jpeg(concat([file[..size], [0xff, 0xd9]])) fails Problem
  }

  expect read_jpeg(concat([file[..marker_at(file, 0xda)], [0xff, 0xd9]])) fails :cut_short
}

test "a restart that's missing, out of turn or late is damage" {
  file = sample("420-restarts.jpg")
  at = marker_at(file, 0xd0)
  instead = each(List<u8>(), [0xff, 0xd1], [7, 0xff, 0xd0])
  expect read_jpeg(concat([file[..at], instead, file[at + 2..]])) fails :bad_pixels
}

test "a scan can't be sent again, with another picture" {
  file = sample(each("gray.jpg", "gray-progressive.jpg"))
  again = file[marker_at(file, 0xc4)..]
  expect read_jpeg(concat([file[..file.size - 2], again])) fails :bad_segment
}

test "a frame of another kind is unsupported" {
  var file = gray_jpeg(8, 8, [])
  file[marker_at(file, 0xc0) + 1] = each(0xc3, 0xc5, 0xc6, 0xc7, 0xc9, 0xca, 0xcb, 0xcf, 0xf7)
  expect read_jpeg(file) fails :other_coding
}

test "a header is too large, or too large for its file, before any pixel is read" {
  var file = gray_jpeg(8, 8, [])
  at = marker_at(file, 0xc0) + 5
  file.store_be16(at, 10_000)
  file.store_be16(at + 2, 15_000)
  expect read_jpeg(file) fails :cut_short
  file.store_be16(at + 2, 15_001)
  expect read_jpeg(file[..at + 8]) fails :too_large
}

test "what cameras get wrong, and viewers ignore, is still read" {
  file = gray_jpeg(24, 8, [(rect(8, 0, 8, 8), 30)])
  var odd = concat([file[..file.size - 2], [0xff, 0xd0, 0xff, 0xff, 0xd9]])
  odd[marker_at(odd, 0xda) + 8] = 0
  expect read_jpeg(odd) == read_jpeg(file)
}

test "a file with any bytes changed is read in full or refused" (changes: List<(u16, u8)>) {
  var file = sample("{each(sample_names())}.jpg")
  for (place, byte) in changes.first_items(3) { file[Int(place) % file.size] = byte }
  page = (read_jpeg(file).page) catch Problem(_) { return }
  for plane in page.planes {
    expect plane.rows.size == page.height and plane.rows.all(row => row.size == page.width)
  }
}
