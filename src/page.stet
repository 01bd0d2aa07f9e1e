// A page's pixels, with each channel in a plane of its own, so that a vector holds 32 pixels.
import ./geometry { Coordinate, Rect, is_covered, rect }

pub table Channel | is_color: Bool {
  gray            | true
  red             | true
  green           | true
  blue            | true
  alpha           | false
  // Two entries of a palette can have the same color, so letters can survive in the index alone.
  palette_index   | false
}

pub type Rows = List<List<u8>>

// One byte of every pixel. A 16-bit channel has two planes, and its low byte's comes second.
pub data Plane { channel: Channel, is_low_byte: Bool = false, rows: Rows }

// The color planes come first, in the order that PNG stores them. Each plane has `height` rows of
// `width` bytes.
pub data Page { width: Coordinate, height: Coordinate, planes: List<Plane> }
  where width > 0, height > 0

pub fn Page.bounds(self) -> Rect { rect(0, 0, @width, @height) }

pub fn high_bytes(page: Page, channel: Channel) -> read Plane? {
  page.planes.first_where(plane => plane.channel == channel)
}

pub const opaque: u8 = 255

// The plane's sample at a pixel, or -1 if there's no such pixel.
pub spec fn sample_at(rows: [List<u8>], x: Int, y: Int) -> Int {
  if 0 <= y < rows.size and 0 <= x < rows[y].size { rows[y][x] } else { -1 }
}

// The sample of a channel's first plane, or -1 if there's none.
pub spec fn channel_at(page: Page, channel: Channel, x: Int, y: Int) -> Int {
  at = page.planes.find_where(plane => plane.channel == channel) else return -1
  sample_at(page.planes[at].rows, x, y)
}

pub spec fn has_channel(page: Page, channel: Channel) -> Bool {
  page.planes.find_where(plane => plane.channel == channel) is not none
}

pub spec fn color_planes(page: Page) -> [Plane] {
  page.planes.filter(plane => plane.channel is :gray | :red | :green | :blue)
}

// Whether `page` has the size and the color planes of `original`, in order, and no other planes.
pub spec fn has_only_colors_of(page: Page, original: Page) -> Bool {
  colors = color_planes(original)
  page.width == original.width
    and page.height == original.height
    and page.planes.size == colors.size
    and every i in 0..colors.size {
      page.planes[i].channel == colors[i].channel
        and page.planes[i].is_low_byte == colors[i].is_low_byte
    }
}

// Every pixel of a page with no alpha is opaque.
pub spec fn is_opaque_at(page: Page, x: Int, y: Int) -> Bool {
  every plane in page.planes {
    if plane.channel == :alpha { sample_at(plane.rows, x, y) == 255 }
  }
}

// A pixel that's at most a twentieth opaque isn't visible. An alpha of 8 bits counts as both bytes.
pub spec fn is_unseen(high_alpha: Int, low_alpha: Int) -> Bool {
  high_alpha >= 0 and low_alpha >= 0 and 256 * high_alpha + low_alpha <= 3276
}

pub spec fn is_unseen_at(page: Page, x: Int, y: Int) -> Bool {
  alphas = page.planes.filter(plane => plane.channel == :alpha)
  alphas.size > 0
    and is_unseen(sample_at(alphas[0].rows, x, y), sample_at(alphas[alphas.size - 1].rows, x, y))
}

pub spec fn is_all_opaque(page: Page) -> Bool {
  every plane in page.planes {
    plane.channel != :alpha or every row in plane.rows {
      every alpha in row { alpha == 255 }
    }
  }
}

// Whether two pages have the same size and channels, and the same samples outside the rectangles.
pub spec fn agree_outside(a: Page, b: Page, rects: [Rect]) -> Bool {
  a.width == b.width
    and a.height == b.height
    and a.planes.size == b.planes.size
    and every i in 0..a.planes.size {
      a.planes[i].channel == b.planes[i].channel
        and rows_agree_outside(a.planes[i].rows, b.planes[i].rows, rects)
    }
}

pub spec fn rows_agree_outside(a: [List<u8>], b: [List<u8>], rects: [Rect]) -> Bool {
  a.size == b.size and every x: Int, y: Int {
    is_covered(rects, x, y) or sample_at(a, x, y) == sample_at(b, x, y)
  }
}
