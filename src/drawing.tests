// Draws pages for the other tests.
import ./geometry { Rect }
import ./page { Channel, Page, Plane }

// A page whose planes each have one value all over.
pub fn filled_page(width: Int, height: Int, planes: [(Channel, u8)]) -> Page {
  Page {
    width,
    height,
    planes: planes.map(((channel, value)) => Plane {
      channel,
      rows: List.filled(height, List.filled(width, value)),
    }),
  }
}

// A 16-bit page, each of whose samples has the same high and low byte as that of `page`.
pub fn deepened(page: Page) -> Page {
  planes = page.planes.flat_map(plane => [plane, Plane { ..plane, is_low_byte: true }])
  Page { ..page, planes }
}

pub fn draw(edit plane: Plane, area: Rect, value: u8) {
  for y in area.top..area.bottom { plane.rows[y][area.left..area.right].fill(value) }
}

// Gray paper with black rectangles on it.
pub fn inked_page(width: Int, height: Int, inks: [Rect]) -> Page {
  var page = filled_page(width, height, [(:gray, 235)])
  for area in inks { draw(edit page.planes[0], area, 0) }
  page
}
