// Rectangles of pixels. The origin is a page's top left corner, and y runs down.

// PNG allows no page that's wider or taller than this.
pub const max_side = (1 << 31) - 1

pub type Coordinate = Int where 0 <= it <= max_side

// Includes its left and top edges, but not its right and bottom ones. It's never empty.
pub data Rect { left: Coordinate, top: Coordinate, right: Coordinate, bottom: Coordinate }
  where left < right, top < bottom

pub fn rect(left: Coordinate, top: Coordinate, width: Coordinate, height: Coordinate) -> Rect {
  Rect { left, top, right: left + width, bottom: top + height }
}

pub fn Rect.width(self) -> Coordinate { @right - @left }
pub fn Rect.height(self) -> Coordinate { @bottom - @top }
pub fn Rect.area(self) -> Int { @width() * @height() }

pub spec fn is_covered(rects: [Rect], x: Int, y: Int) -> Bool {
  any area in rects { area.left <= x < area.right and area.top <= y < area.bottom }
}

// Whether a pixel is in one of the rectangles, or meets one along an edge or at a corner.
pub spec fn is_beside(rects: [Rect], x: Int, y: Int) -> Bool {
  any area in rects {
    area.left - 1 <= x <= area.right and area.top - 1 <= y <= area.bottom
  }
}

pub fn Rect.contains(self, other: Rect) -> Bool {
  claim if result {
    every x: Int, y: Int {
      if is_covered([other], x, y) { is_covered([self], x, y) }
    }
  }

  @left <= other.left and other.right <= @right and @top <= other.top and other.bottom <= @bottom
}

pub fn Rect.is_within_width_of(self, other: Rect) -> Bool {
  other.left <= @left and @right <= other.right
}

pub fn Rect.overlaps(self, other: Rect) -> Bool {
  @left < other.right and other.left < @right and @top < other.bottom and other.top < @bottom
}

// Whether they overlap, or meet along an edge or at a corner.
pub fn Rect.touches(self, other: Rect) -> Bool {
  @left <= other.right and other.left <= @right and @top <= other.bottom and other.top <= @bottom
}

pub fn Rect.intersection(self, other: Rect) -> Rect? {
  if not @overlaps(other) { return none }
  Rect {
    left: max(@left, other.left),
    top: max(@top, other.top),
    right: min(@right, other.right),
    bottom: min(@bottom, other.bottom),
  }
}

// Adds a margin on each side, as far as the page goes.
pub fn Rect.grown(self, margin: Coordinate, page: Rect) -> Rect {
  require page.contains(self)
  claim result.contains(self) and page.contains(result)

  Rect {
    left: max(@left - margin, page.left),
    top: max(@top - margin, page.top),
    right: min(@right + margin, page.right),
    bottom: min(@bottom + margin, page.bottom),
  }
}

// The smallest rectangle that contains both.
pub fn Rect.joined(self, other: Rect) -> Rect {
  claim result.contains(self) and result.contains(other)

  Rect {
    left: min(@left, other.left),
    top: min(@top, other.top),
    right: max(@right, other.right),
    bottom: max(@bottom, other.bottom),
  }
}

pub fn include(edit bounds: Rect?, piece: Rect) {
  bounds = if bounds is some(known) { known.joined(piece) } else { piece }
}

pub fn bounds_of(rects: [Rect]) -> Rect {
  require not rects.is_empty()

  var bounds = rects[0]
  for area in rects { bounds = bounds.joined(area) }
  bounds
}
