import random
import ./drawing { filled_page }

type Edge = top | bottom | left | right

// EXIF names the edges of the upright page that the stored first row and first column lie along.
table edges(orientation: Orientation) -> (Edge, Edge) {
  1 => (:top, :left)
  2 => (:top, :right)
  3 => (:bottom, :right)
  4 => (:bottom, :left)
  5 => (:left, :top)
  6 => (:right, :top)
  7 => (:right, :bottom)
  8 => (:left, :bottom)
}

fn distance(page: Page, x: Int, y: Int, edge: Edge) -> Int {
  match edge {
    :top => y
    :bottom => page.height - 1 - y
    :left => x
    :right => page.width - 1 - x
  }
}

type Side = Int where 1 <= it <= 70

test "each pixel goes where EXIF says, in all eight ways" (width: Side, height: Side, seed: u8) {
  var stored = filled_page(width, height, [(:red, 0), (:green, 0)]), rng = random.new(seed)
  for edit plane in stored.planes {
    for edit row in plane.rows { row = rng.bytes(width) }
  }

  orientation = each(1..9)
  (page, (first_row, first_column)) = (upright(stored, orientation), edges(orientation))
  expect page.width * page.height == width * height
  for at, plane in page.planes {
    expect plane.rows == List.filled_by(page.height, y => List.filled_by(page.width, x => {
      stored.planes[at].rows[distance(page, x, y, first_row)][distance(page, x, y, first_column)]
    }))
  }
}
