// Rectangles of pixels. The origin is a page's top left corner, and y runs down.

// PNG allows no page that's wider or taller than this.
pub const max_side = (1 << 31) - 1

pub type Coordinate = Int where 0 <= it <= max_side

// Includes its left and top edges, but not its right and bottom ones. It's never empty.
pub data Rect { left: Coordinate, top: Coordinate, right: Coordinate, bottom: Coordinate }
  where left < right, top < bottom

pub fn rect(left: Coordinate, top: Coordinate, width: Coordinate, height: Coordinate) -> Rect {
  Rect { left, top, right: left + width, bottom: top + height }
}

pub fn Rect.width(self) -> Coordinate { @right - @left }
pub fn Rect.height(self) -> Coordinate { @bottom - @top }
pub fn Rect.area(self) -> Int { @width() * @height() }

pub spec fn is_covered(rects: [Rect], x: Int, y: Int) -> Bool {
  any area in rects { area.left <= x < area.right and area.top <= y < area.bottom }
}

pub spec fn is_inside(bounds: Rect?, x: Int, y: Int) -> Bool {
  bounds is some(area) and is_covered([area], x, y)
}

// Whether each pixel of `inner` is in one of the rectangles.
pub spec fn holds_all(rects: [Rect], inner: [Rect]) -> Bool {
  every x: Int, y: Int {
    if is_covered(inner, x, y) { is_covered(rects, x, y) }
  }
}

pub spec fn overlap(first: [Rect], second: [Rect]) -> Bool {
  any one in first {
    any other in second {
      max(one.left, other.left) < min(one.right, other.right)
        and max(one.top, other.top) < min(one.bottom, other.bottom)
    }
  }
}

// Whether a pixel is in one of the rectangles, or meets one along an edge or at a corner.
pub spec fn is_beside(rects: [Rect], x: Int, y: Int) -> Bool {
  any area in rects {
    area.left - 1 <= x <= area.right and area.top - 1 <= y <= area.bottom
  }
}

pub fn Rect.contains(self, other: Rect) -> Bool {
  claim if result {
    every x: Int, y: Int {
      if is_covered([other], x, y) { is_covered([self], x, y) }
    }
  }

  @left <= other.left and other.right <= @right and @top <= other.top and other.bottom <= @bottom
}

pub fn Rect.is_within_width_of(self, other: Rect) -> Bool {
  other.left <= @left and @right <= other.right
}

pub fn Rect.shares_columns_with(self, other: Rect) -> Bool {
  @left < other.right and other.left < @right
}

pub fn Rect.overlaps(self, other: Rect) -> Bool {
  @left < other.right and other.left < @right and @top < other.bottom and other.top < @bottom
}

// Whether they overlap, or meet along an edge or at a corner.
pub fn Rect.touches(self, other: Rect) -> Bool {
  @left <= other.right and other.left <= @right and @top <= other.bottom and other.top <= @bottom
}

pub fn Rect.intersection(self, other: Rect) -> Rect? {
  if not @overlaps(other) { return none }
  Rect {
    left: max(@left, other.left),
    top: max(@top, other.top),
    right: min(@right, other.right),
    bottom: min(@bottom, other.bottom),
  }
}

// Adds a margin on each side, as far as the page goes.
pub fn Rect.grown(self, margin: Coordinate, page: Rect) -> Rect {
  require page.contains(self)
  claim result.contains(self) and page.contains(result)

  Rect {
    left: max(@left - margin, page.left),
    top: max(@top - margin, page.top),
    right: min(@right + margin, page.right),
    bottom: min(@bottom + margin, page.bottom),
  }
}

// Adds a margin on each side, which may go past the page's right or bottom edge. So it's for
// choosing among pixels that are known to be on the page, and not for reading or painting them.
pub fn Rect.padded(self, margin: Coordinate) -> Rect {
  @grown(margin, rect(0, 0, max_side, max_side))
}

// The smallest rectangle that contains both.
pub fn Rect.joined(self, other: Rect) -> Rect {
  claim result.contains(self) and result.contains(other)

  Rect {
    left: min(@left, other.left),
    top: min(@top, other.top),
    right: max(@right, other.right),
    bottom: max(@bottom, other.bottom),
  }
}

pub fn include(edit bounds: Rect?, piece: Rect) {
  bounds = if bounds is some(known) { known.joined(piece) } else { piece }
}

pub fn bounds_of(rects: [Rect]) -> Rect {
  require not rects.is_empty()

  var bounds = rects[0]
  for area in rects { bounds = bounds.joined(area) }
  bounds
}

pub fn share_a_pixel(first: [Rect], second: [Rect]) -> Bool {
  claim result == overlap(first, second)

  first.any(one => second.any(other => one.overlaps(other)))
}

// The parts of the rectangles that are in `area`. Runs stay runs, and in order.
pub fn clipped(rects: [Rect], area: Rect) -> List<Rect> {
  rects.filter_map(part => part.intersection(area))
}

// The parts of `area` that are above, below and beside a hole that overlaps it.
fn pieces_around(area: Rect, hole: Rect) -> List<Rect> {
  require area.overlaps(hole)
  claim every x: Int, y: Int {
    is_covered(result, x, y) == (is_covered([area], x, y) and not is_covered([hole], x, y))
  }

  var pieces = List<Rect>()
  middle = Rect { ..area, top: max(area.top, hole.top), bottom: min(area.bottom, hole.bottom) }
  if area.top < hole.top { pieces.push(Rect { ..area, bottom: hole.top }) }
  if area.left < hole.left { pieces.push(Rect { ..middle, right: hole.left }) }
  if hole.right < area.right { pieces.push(Rect { ..middle, left: hole.right }) }
  if hole.bottom < area.bottom { pieces.push(Rect { ..area, top: hole.bottom }) }
  pieces
}

fn with_hole(rects: [Rect], hole: Rect) -> List<Rect> {
  claim every x: Int, y: Int {
    is_covered(result, x, y) == (is_covered(rects, x, y) and not is_covered([hole], x, y))
  }

  var rest = List<Rect>()
  for area in rects {
    if area.overlaps(hole) { rest.append(pieces_around(area, hole)) } else { rest.push(area) }
  }

  rest
}

// The pixels of `rects` that aren't in any hole, as whole rectangles in no set order. It tries each
// hole on each rectangle, so it suits a cover's boxes. For a shape's runs, use `runs.without`.
pub fn minus(take rects: List<Rect>, holes: [Rect]) -> List<Rect> {
  claim every x: Int, y: Int {
    is_covered(result, x, y) == (is_covered(old rects, x, y) and not is_covered(holes, x, y))
  }

  for hole in holes {
    if rects.any(area => area.overlaps(hole)) { rects = with_hole(rects, hole) }
  }

  rects
}
