import ./drawing { deepened, draw, filled_page }
import ./geometry { rect }

test "a visible pixel looks as it would on white paper, and others are white" (
  color: u8,
  alpha: u8,
) {
  seen = if alpha <= 12 { 255.0 } else { 255.0 - (255.0 - F64(color)) * F64(alpha) / 255.0 }
  expected = u8(seen.round().to_int() else panic("it's between 0 and 255"))
  expect flatten(filled_page(35, 2, [(:gray, color), (:alpha, alpha)]))
    == filled_page(35, 2, [(:gray, expected)])
}

fn flattened_deep(color: u16, alpha: u16) -> Int {
  var page = deepened(filled_page(1, 1, [(:red, 9), (:green, 9), (:blue, 9), (:alpha, 9)]))
  for at, byte in concat([color.be_bytes(), alpha.be_bytes()]) {
    page.planes[4 + at].rows = [[byte]]
  }

  planes = flatten(page).planes
  expect planes.size == 6
  Int(planes[4].rows[0][0]) * 256 + planes[5].rows[0][0]
}

test "the same goes for a 16-bit pixel" (color: u16, alpha: u16) {
  seen = 65_535.0 - (65_535.0 - F64(color)) * F64(alpha) / 65_535.0
  expect flattened_deep(color, alpha) == if alpha <= 3276 { 65_535 } else { seen.round().to_int() }
}

expect flattened_deep(0, 3276) == 65_535 and flattened_deep(0, 3277) == 65_535 - 3277

test "a palette's indexes are dropped" {
  expect flatten(filled_page(2, 2, [(:gray, 7), (:palette_index, 3)]))
    == filled_page(2, 2, [(:gray, 7)])
}

test "color stored under transparency is noticed, and doesn't survive flattening" {
  var page = filled_page(70, 3, [(:red, 200), (:green, 200), (:blue, 200), (:alpha, 255)])
  expect transparency_of(page) == :absent

  draw(edit page.planes[3], rect(1, 1, 68, 1), 0)
  page.planes[0].rows[0][0] = 0
  expect transparency_of(page) == :present
  blank = flatten(page)

  page.planes[each(0..3)].rows[1][each(1, 40, 68)] = 199
  expect transparency_of(page) == :over_stored_color
  expect flatten(page) == blank
}

test "the low byte of a 16-bit alpha counts as transparency" {
  var page = deepened(filled_page(3, 3, [(:gray, 0), (:alpha, 255)]))
  page.planes[3].rows[2][2] = 254
  expect transparency_of(page) == :present
}

test "overlapping covers are all one tone, and the rest is unchanged" {
  var page = filled_page(4, 3, [(:gray, 9)])
  t = each(u8(0), 96)
  paint(edit page, [rect(0, 0, 2, 2), rect(1, 1, 2, 2)], t)
  expect page.planes[0].rows == [[t, t, 9, 9], [t, t, t, 9], [9, t, t, 9]]
}
