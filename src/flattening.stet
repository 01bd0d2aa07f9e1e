// Turns a page into just what can be seen of it, and paints its covers.
import ./geometry { Rect, is_covered }
import ./page { Page, Plane, Rows, opaque, sample_at }

// Lays a color over white paper. `full` is the highest sample, which is 255 or 65,535.
inline fn over_white(color: u32, alpha: u32, full: u32) -> u32 {
  require color <= full, alpha <= full, 0 < full <= 65_535
  claim if alpha == full { result == color }
  claim if alpha == 0 { result == full }
  claim result <= full

  full - ((full - color) * alpha + full / 2) / full
}

simd fn flatten_row(edit colors: [u8], alphas: [u8]) {
  require alphas.size == colors.size

  for x in 0..colors.size { colors[x] = u8(over_white(colors[x], alphas[x], 255)) }
}

simd fn flatten_deep_row(edit high: [u8], edit low: [u8], high_alphas: [u8], low_alphas: [u8]) {
  require low.size == high.size, high_alphas.size == high.size, low_alphas.size == high.size

  for x in 0..high.size {
    color = u32(high[x]) * 256 + low[x]
    seen = over_white(color, u32(high_alphas[x]) * 256 + low_alphas[x], 65_535)
    high[x] = u8(seen / 256)
    low[x] = u8(seen % 256)
  }
}

// Returns the page as it looks on white paper. It has only color planes.
pub fn flatten(take page: Page) -> Page {
  // A page that has nothing but color is left exactly as it is.
  claim if (old page).planes.all(plane => plane.channel.is_color) { result == old page }

  var colors = List<Plane>(), alphas = List<Rows>()
  Page { width, height, planes } = take page
  for plane in take planes {
    if plane.channel.is_color {
      colors.push(plane)
    } else if plane.channel == :alpha {
      alphas.push(plane.rows)
    }
  }

  match alphas {
    [] => {}
    [alpha] => for edit plane in colors {
      for y in 0..height { flatten_row(edit plane.rows[y], alpha[y]) }
    }
    [high_alpha, low_alpha] => for at in 0..colors.size by 2 {
      colors.edit_two(at, at + 1, (edit high, edit low) => {
        for y in 0..height {
          flatten_deep_row(edit high.rows[y], edit low.rows[y], high_alpha[y], low_alpha[y])
        }
      })
    }
    else => panic("a page has at most two planes of alpha")
  }

  Page { width, height, planes: colors }
}

pub type Transparency = absent | present | over_stored_color

// Any pixel that's less than opaque counts, since the alphas alone can spell out letters. Color is
// stored under transparency if pixels that can't be seen at all differ from each other.
pub fn transparency_of(page: Page) -> Transparency {
  alpha = page.planes.first_where(plane => plane.channel == :alpha) else return :absent
  if page.planes.all(plane => plane.channel != :alpha or plane.rows.all(row => is_opaque(row))) {
    return :absent
  }

  stores_color = page.planes.any(plane => plane.channel != :alpha and varies_unseen(plane, alpha))
  if stores_color { :over_stored_color } else { :present }
}

simd fn is_opaque(alphas: [u8]) -> Bool {
  var lowest = opaque
  for alpha in alphas { lowest = min(lowest, alpha) }
  lowest == opaque
}

simd fn varies_unseen(plane: Plane, alpha: Plane) -> Bool {
  var low: u8 = 255, high: u8 = 0
  for y, samples in plane.rows {
    alphas = alpha.rows[y][..samples.size]
    for x, sample in samples {
      low = min(low, if alphas[x] == 0 { sample } else { 255 })
      high = max(high, if alphas[x] == 0 { sample } else { 0 })
    }
  }

  low < high
}

// Sets the samples that are in any of the rectangles to `value`.
pub fn fill(edit rows: Rows, rects: [Rect], value: u8) {
  claim is_filled(rows, old rows, rects, value)

  for area in rects { fill_one(edit rows, area, value) }
}

pub spec fn is_filled(rows: [List<u8>], before: [List<u8>], rects: [Rect], value: Int) -> Bool {
  every x: Int, y: Int {
    sample_at(rows, x, y) == if is_covered(rects, x, y) { value } else { sample_at(before, x, y) }
  }
}

fn fill_one(edit rows: Rows, area: Rect, value: u8) {
  claim every x: Int, y: Int {
    is_inside = area.left <= x < area.right and area.top <= y < area.bottom
    sample_at(rows, x, y) == if is_inside { value } else { sample_at(old rows, x, y) }
  }

  for row in area.top..area.bottom { rows[row][area.left..area.right].fill(value) }
}

// Paints the rectangles black. All covers get the same color, so that they can overlap.
pub fn paint(edit page: Page, rects: [Rect]) {
  // Each pixel in a cover is 0 in every plane, and each other pixel is as it was.
  claim page.planes.size == (old page).planes.size
  claim every i in 0..page.planes.size {
    is_filled(page.planes[i].rows, (old page).planes[i].rows, rects, 0)
  }

  for edit plane in page.planes { fill(edit plane.rows, rects, 0) }
}
