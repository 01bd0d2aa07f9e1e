// Writes a flattened page as a new PNG file, from nothing but its pixels and its hints.
import ../page { Page }
import ../zlib/deflate { deflate }
import ./chunks { add_chunk }
import ./hints { Hints }

const up_filter: u8 = 2
const max_chunk_size = 1 << 20

inline fn interleave<n>(samples: [u8], above: [u8], first: Int, edit row: [u8]) {
  require 0 <= first < n, above.size == samples.size, row.size == samples.size * n

  for x in 0..samples.size { row[x * n + first] = samples[x] -% above[x] }
}

// Stores each byte as its difference from the one above, which suits both text and blank paper.
simd fn filtered_rows(page: Page) -> List<u8> {
  row_size = page.width * page.planes.size
  zeros = List.filled(page.width, u8(0))
  var stored = List.filled(page.height * (row_size + 1), up_filter)
  for y in 0..page.height {
    start = y * (row_size + 1) + 1
    edit row = stored[start..start + row_size]
    for index, plane in page.planes {
      above = if y == 0 { zeros[..] } else { plane.rows[y - 1][..] }
      match page.planes.size {
        1 => interleave<1>(plane.rows[y], above, index, edit row)
        2 => interleave<2>(plane.rows[y], above, index, edit row)
        3 => interleave<3>(plane.rows[y], above, index, edit row)
        6 => interleave<6>(plane.rows[y], above, index, edit row)
        else => panic("a flattened page is gray or RGB, in 8 or 16 bits")
      }
    }
  }

  stored
}

pub fn write_png(page: Page, hints: Hints) -> List<u8> {
  require page.planes.all(plane => plane.channel.is_color)

  depth: u8 = if page.planes.any(plane => plane.is_low_byte) { 16 } else { 8 }
  color_type: u8 = if page.planes[0].channel == :gray { 0 } else { 2 }
  size = concat([u32(page.width).be_bytes(), u32(page.height).be_bytes()])
  var file = chunks.signature.list()
  add_chunk(edit file, "IHDR", concat([size, [depth, color_type, 0, 0, 0]]))
  for hint, body in hints.bodies { add_chunk(edit file, hint.chunk_name, body) }
  for piece in deflate(filtered_rows(page)).chunks(max_chunk_size) {
    add_chunk(edit file, "IDAT", piece)
  }

  add_chunk(edit file, "IEND", "")
  file
}
