// samples/make_jpegs.c made these, with libjpeg.
const samples: [(Str, [u8])] = embed "../samples/jpeg/"

fn sample(name: Str) -> List<u8> {
  (samples.first_where(file => file.0 == name) else panic("there's no such sample")).1.list()
}

fn sample_names() -> List<Text> { samples.filter_map(file => file.0.strip_suffix(".jpg")) }

test "each sample has exactly the pixels that libjpeg reads from it" {
  name = each(sample_names())
  picture = read_jpeg(sample("{name}.jpg"))
  var pixels = List<u8>()
  for y in 0..21 {
    for x in 0..35 {
      pixels.extend(picture.page.planes.map(plane => plane.rows[y][x]))
    }
  }

  expect pixels == sample("{name}.pixels") and not picture.has_extra_data
  expect (picture.page.width, picture.page.height) == (35, 21)
  for plane in picture.page.planes {
    expect plane.rows.size == 21 and plane.rows.all(row => row.size == 35)
  }
}
