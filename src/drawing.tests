// Draws pages for the other tests.
import random
import ./geometry { Rect, rect }
import ./page { Channel, Page, Plane }

// A page whose planes each have one value all over.
pub fn filled_page(width: Int, height: Int, planes: [(Channel, u8)]) -> Page {
  Page {
    width,
    height,
    planes: planes.map(((channel, value)) => Plane {
      channel,
      rows: List.filled(height, List.filled(width, value)),
    }),
  }
}

// A 16-bit page, each of whose samples has the same high and low byte as that of `page`.
pub fn deepened(page: Page) -> Page {
  planes = page.planes.flat_map(plane => [plane, Plane { ..plane, is_low_byte: true }])
  Page { ..page, planes }
}

pub fn draw(edit plane: Plane, area: Rect, value: u8) {
  for y in area.top..area.bottom { plane.rows[y][area.left..area.right].fill(value) }
}

// Gray paper, with a patch of each given tone on it.
pub fn patched_page(
  patches: [(Rect, u8)],
  width: Int = 200,
  height: Int = 100,
  paper: u8 = 240,
) -> Page {
  var page = filled_page(width, height, [(:gray, paper)])
  for (area, level) in patches { draw(edit page.planes[0], area, level) }
  page
}

pub fn in_black(inks: [Rect]) -> List<(Rect, u8)> { inks.map(ink => (ink, u8(0))) }

// Gray paper with black rectangles on it.
pub fn inked_page(width: Int, height: Int, inks: [Rect]) -> Page {
  patched_page(in_black(inks), width, height, paper: 235)
}

pub fn any_rect(edit rng: random.Rng, within: Rect, widest: Int, tallest: Int) -> Rect {
  left = rng.between(within.left, within.right - 1)
  top = rng.between(within.top, within.bottom - 1)
  (width, height) = (min(within.right - left, widest), min(within.bottom - top, tallest))
  rect(left, top, rng.between(1, width), rng.between(1, height))
}

// The places next to an end are tried as often as all the others.
pub fn any_offset(edit rng: random.Rng, room: Int) -> Int {
  rng.choice([0, min(1, room), rng.between(0, room), max(room - 1, 0), room])
    else panic("not empty")
}

pub fn pixel(page: Page, x: Int, y: Int) -> List<u8> { page.planes.map(plane => plane.rows[y][x]) }
