// A page's pixels, with each channel in a plane of its own, so that a vector holds 32 pixels.
import ./geometry { Coordinate, Rect, rect }

pub table Channel | is_color: Bool {
  gray            | true
  red             | true
  green           | true
  blue            | true
  alpha           | false
  // Two entries of a palette can have the same color, so letters can survive in the index alone.
  palette_index   | false
}

pub type Rows = List<List<u8>>

// One byte of every pixel. A 16-bit channel has two planes, and its low byte's comes second.
pub data Plane { channel: Channel, is_low_byte: Bool = false, rows: Rows }

// The color planes come first, in the order that PNG stores them. Each plane has `height` rows of
// `width` bytes.
pub data Page { width: Coordinate, height: Coordinate, planes: List<Plane> }
  where width > 0, height > 0

pub fn Page.bounds(self) -> Rect { rect(0, 0, @width, @height) }

pub const opaque: u8 = 255

// The plane's sample at a pixel, or -1 if there's no such pixel.
pub spec fn sample_at(rows: [List<u8>], x: Int, y: Int) -> Int {
  if 0 <= y < rows.size and 0 <= x < rows[y].size { rows[y][x] } else { -1 }
}
