// Turns a page into just what can be seen of it, and paints its covers.
import ./geometry { Rect, is_covered }
import ./page {
  Page, Plane, Rows, color_planes, has_only_colors_of, is_all_opaque, is_opaque_at, is_unseen,
  is_unseen_at, opaque, sample_at,
}

// A pixel that's at most a twentieth opaque can't be seen, until someone turns up the contrast.
pub inline fn is_visible(alpha: u32, full: u32) -> Bool { alpha > full / 20 }

// Lays a color over white paper. `full` is the highest sample, which is 255 or 65,535.
inline fn over_white(color: u32, alpha: u32, full: u32) -> u32 {
  require color <= full, alpha <= full, 0 < full <= 65_535
  claim if alpha == full { result == color }
  claim if 20 * alpha <= full { result == full }
  claim result <= full

  if not is_visible(alpha, full) { return full }
  full - ((full - color) * alpha + full / 2) / full
}

// Whether a byte of color is as it should be after flattening, given the two bytes of its alpha. An
// alpha of 8 bits counts as both. A missing sample is -1, and stays missing.
spec fn is_flattened(after: Int, before: Int, high_alpha: Int, low_alpha: Int) -> Bool {
  (if high_alpha == 255 and low_alpha == 255 { after == before })
    and (if is_unseen(high_alpha, low_alpha) and before >= 0 { after == 255 })
}

spec fn are_flattened(after: Rows, before: Rows, high_alphas: Rows, low_alphas: Rows) -> Bool {
  every x: Int, y: Int {
    is_flattened(
      sample_at(after, x, y),
      sample_at(before, x, y),
      sample_at(high_alphas, x, y),
      sample_at(low_alphas, x, y),
    )
  }
}

simd fn flatten_row(edit colors: [u8], alphas: [u8]) {
  require alphas.size == colors.size
  claim every x in 0..colors.size {
    is_flattened(colors[x], (old colors)[x], alphas[x], alphas[x])
  }

  for x in 0..colors.size { colors[x] = u8(over_white(colors[x], alphas[x], 255)) }
}

simd fn flatten_deep_row(edit high: [u8], edit low: [u8], high_alphas: [u8], low_alphas: [u8]) {
  require low.size == high.size, high_alphas.size == high.size, low_alphas.size == high.size
  claim every x in 0..high.size {
    is_flattened(high[x], (old high)[x], high_alphas[x], low_alphas[x])
      and is_flattened(low[x], (old low)[x], high_alphas[x], low_alphas[x])
  }

  for x in 0..high.size {
    color = u32(high[x]) * 256 + low[x]
    seen = over_white(color, u32(high_alphas[x]) * 256 + low_alphas[x], 65_535)
    high[x] = u8(seen / 256)
    low[x] = u8(seen % 256)
  }
}

fn flatten_rows(edit colors: Rows, alphas: Rows) {
  claim are_flattened(colors, old colors, alphas, alphas)

  for y in 0..colors.size { flatten_row(edit colors[y], alphas[y]) }
}

fn flatten_deep_rows(edit high: Rows, edit low: Rows, high_alphas: Rows, low_alphas: Rows) {
  require low.size == high.size
  claim are_flattened(high, old high, high_alphas, low_alphas)
  claim are_flattened(low, old low, high_alphas, low_alphas)

  for y in 0..high.size {
    flatten_deep_row(edit high[y], edit low[y], high_alphas[y], low_alphas[y])
  }
}

fn flatten_planes(edit colors: [Plane], alphas: [Plane]) {
  claim every i in 0..colors.size {
    colors[i] == Plane { ..(old colors)[i], rows: colors[i].rows }
  }

  claim if alphas.is_empty() { colors == old colors }
  claim every i in 0..colors.size {
    if alphas.size > 0 {
      are_flattened(
        colors[i].rows,
        (old colors)[i].rows,
        alphas[0].rows,
        alphas[alphas.size - 1].rows,
      )
    }
  }

  match alphas {
    [] => {}
    [alpha] => for edit plane in colors { flatten_rows(edit plane.rows, alpha.rows) }
    [high_alpha, low_alpha] => for pair in 0..colors.size.ceil_div(2) {
      at = 2 * pair
      flatten_deep_rows(
        edit colors[at].rows,
        edit colors[at + 1].rows,
        high_alpha.rows,
        low_alpha.rows,
      )
    }
    else => panic("a page has at most two planes of alpha")
  }
}

// Returns the page as it looks on white paper.
pub fn flatten(take page: Page) -> Page {
  // A page that has nothing but color is left exactly as it is.
  claim if (old page).planes.all(plane => plane.channel.is_color) { result == old page }

  claim has_only_colors_of(result, old page)

  // An opaque pixel is unchanged, and one that isn't visible is white whatever color it stored.
  claim every i in 0..result.planes.size {
    every x: Int, y: Int {
      before = sample_at(color_planes(old page)[i].rows, x, y)
      after = sample_at(result.planes[i].rows, x, y)
      (if is_opaque_at(old page, x, y) { after == before })
        and (if is_unseen_at(old page, x, y) and before >= 0 { after == 255 })
    }
  }

  var colors = List<Plane>(), alphas = List<Plane>()
  Page { width, height, planes } = take page
  for at, plane in take planes {
    invariant colors
      == (old page).planes[..at].filter(done => done.channel is :gray | :red | :green | :blue)
    invariant alphas == (old page).planes[..at].filter(done => done.channel == :alpha)

    if plane.channel.is_color {
      colors.push(plane)
    } else if plane.channel == :alpha {
      alphas.push(plane)
    }
  }

  prove colors == color_planes(old page)
  prove every x: Int, y: Int {
    if is_opaque_at(old page, x, y) {
      every alpha in alphas { sample_at(alpha.rows, x, y) == 255 }
    }
  }

  flatten_planes(edit colors, alphas)
  Page { width, height, planes: colors }
}

pub type Transparency = absent | present | over_stored_color

// Any pixel that's less than opaque counts, since the alphas alone can spell out letters. Color is
// stored under transparency if fully transparent pixels differ from each other.
pub fn transparency_of(page: Page) -> Transparency {
  claim (result == :absent) == is_all_opaque(page)

  alpha = page.planes.first_where(plane => plane.channel == :alpha) else return :absent
  if page.planes.all(plane => plane.channel != :alpha or plane.rows.all(row => is_opaque(row))) {
    return :absent
  }

  stores_color = page.planes.any(plane => plane.channel != :alpha and varies_unseen(plane, alpha))
  if stores_color { :over_stored_color } else { :present }
}

simd fn is_opaque(alphas: [u8]) -> Bool {
  claim result == every alpha in alphas { alpha == 255 }

  var lowest = opaque
  for alpha in alphas { lowest = min(lowest, alpha) }
  lowest == opaque
}

simd fn varies_unseen(plane: Plane, alpha: Plane) -> Bool {
  var low: u8 = 255, high: u8 = 0
  for y, samples in plane.rows {
    alphas = alpha.rows[y][..samples.size]
    for x, sample in samples {
      low = min(low, if alphas[x] == 0 { sample } else { 255 })
      high = max(high, if alphas[x] == 0 { sample } else { 0 })
    }
  }

  low < high
}

// Sets the samples that are in any of the rectangles to `value`.
pub fn fill(edit rows: Rows, rects: [Rect], value: u8) {
  claim is_filled(rows, old rows, rects, value)

  for area in rects { fill_one(edit rows, area, value) }
}

pub spec fn is_filled(rows: [List<u8>], before: [List<u8>], rects: [Rect], value: Int) -> Bool {
  every x: Int, y: Int {
    sample_at(rows, x, y) == if is_covered(rects, x, y) { value } else { sample_at(before, x, y) }
  }
}

fn fill_one(edit rows: Rows, area: Rect, value: u8) {
  claim every x: Int, y: Int {
    is_inside = area.left <= x < area.right and area.top <= y < area.bottom
    sample_at(rows, x, y) == if is_inside { value } else { sample_at(old rows, x, y) }
  }

  for row in area.top..area.bottom { rows[row][area.left..area.right].fill(value) }
}

pub fn paint(edit page: Page, rects: [Rect], tone: u8) {
  // Each pixel in a cover is `tone` in every plane, and each other pixel is as it was.
  claim page.width == (old page).width and page.height == (old page).height
  claim page.planes.size == (old page).planes.size
  claim every i in 0..page.planes.size {
    page.planes[i] == Plane { ..(old page).planes[i], rows: page.planes[i].rows }
      and is_filled(page.planes[i].rows, (old page).planes[i].rows, rects, tone)
  }

  for edit plane in page.planes { fill(edit plane.rows, rects, tone) }
}
