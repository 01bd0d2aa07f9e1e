// Turns or mirrors a page upright.
import ./exif { Orientation }
import ./page { Page, Rows }

// Rows are made this many at a time, so that what's read for them stays in the cache.
const band_height = 32

pub fn swaps_sides(orientation: Orientation) -> Bool { orientation >= 5 }

fn transposed(rows: Rows) -> Rows {
  var columns = List.filled(rows[0].size, List.filled(rows.size, u8(0)))
  for left in 0..columns.size by band_height {
    for y, row in rows {
      for x in left..min(left + band_height, columns.size) { columns[x][y] = row[x] }
    }
  }

  columns
}

pub fn upright(take page: Page, orientation: Orientation) -> Page {
  var Page { width, height, planes } = take page
  if swaps_sides(orientation) { swap(edit width, edit height) }
  for edit plane in planes {
    if swaps_sides(orientation) { plane.rows = transposed(plane.rows) }
    if orientation is 3 | 4 | 7 | 8 { plane.rows.reverse() }
    if orientation is 2 | 3 | 6 | 7 {
      for edit row in plane.rows { row.reverse() }
    }
  }

  Page { width, height, planes }
}
