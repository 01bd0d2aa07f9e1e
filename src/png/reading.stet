// Reads a PNG file of any color type and depth, interlaced or not, and loses no bit of any pixel.
import ../exif
import ../flattening { transparency_of }
import ../geometry { Coordinate }
import ../page { Channel, Page, Plane, Rows, opaque }
import ../picture { Picture, is_too_large }
import ../zlib/inflate
import ./chunks { Chunk, Problem }
import ./filters
import ./hints { Hints }

type Header {
  width: Coordinate,
  height: Coordinate,
  depth: Int,
  channels: List<Channel>,
  is_interlaced: Bool,
}
  // The memory for a page is sized by its header, so none is spent on one that's too large.
  claim @width * @height <= 150_000_000 and @width <= 100_000 and @height <= 100_000

fn read_header(chunk: Chunk) -> Header {
  if chunk.name != "IHDR" or chunk.body.size != 13 { fail Problem.bad_header }
  width = Coordinate.of(chunk.body.load_be32(0)) else fail Problem.bad_header
  height = Coordinate.of(chunk.body.load_be32(4)) else fail Problem.bad_header
  [depth, color_type, 0, 0, interlace] = chunk.body[8..] else fail Problem.bad_header
  channels: List<Channel> = match (color_type, depth) {
    (0, 1 | 2 | 4 | 8 | 16) => [:gray]
    (2, 8 | 16) => [:red, :green, :blue]
    (3, 1 | 2 | 4 | 8) => [:palette_index]
    (4, 8 | 16) => [:gray, :alpha]
    (6, 8 | 16) => [:red, :green, :blue, :alpha]
    else => fail Problem.bad_header
  }

  if width == 0 or height == 0 or interlace > 1 { fail Problem.bad_header }
  if is_too_large(width, height) { fail Problem.too_large }
  Header { width, height, depth, channels, is_interlaced: interlace == 1 }
}

fn Header.sample_size(self) -> Int { @depth.ceil_div(8) }
fn Header.pixel_size(self) -> Int { @channels.size * @sample_size() }

// A grid of pixels that's stored as an image of its own. An interlaced file has up to seven.
data Pass { left: Int, top: Int, step_x: Int, step_y: Int, width: Int, height: Int, row_size: Int }

const interlaced_grids: [(Int, Int, Int, Int); 7] = [
  (0, 0, 8, 8),
  (4, 0, 8, 8),
  (0, 4, 4, 8),
  (2, 0, 4, 4),
  (0, 2, 2, 4),
  (1, 0, 2, 2),
  (0, 1, 1, 2),
]

fn Header.passes(self) -> List<Pass> {
  grids: List<(Int, Int, Int, Int)> = if @is_interlaced {
    interlaced_grids.list()
  } else {
    [(0, 0, 1, 1)]
  }

  grids.filter_map(((left, top, step_x, step_y)) => {
    if left >= @width or top >= @height { return none }
    (width, height) = ((@width - left).ceil_div(step_x), (@height - top).ceil_div(step_y))
    row_size = (width * @channels.size * @depth).ceil_div(8)
    Pass { left, top, step_x, step_y, width, height, row_size }
  })
}

inline fn every_nth<n>(row: [u8], first: Int, edit samples: [u8]) {
  require 0 <= first < n, row.size == samples.size * n

  for x in 0..samples.size { samples[x] = row[x * n + first] }
}

// Picks one plane's samples out of a row of the file.
simd fn unpack(header: Header, row: [u8], plane: Int, edit samples: [u8]) {
  depth = header.depth
  match header.pixel_size() {
    1 if depth < 8 => for x in 0..samples.size {
      samples[x] = (row[x * depth / 8] <<% (x * depth % 8)) >> (8 - depth)
    }
    1 => samples.copy_from(row)
    2 => every_nth<2>(row, plane, edit samples)
    3 => every_nth<3>(row, plane, edit samples)
    4 => every_nth<4>(row, plane, edit samples)
    6 => every_nth<6>(row, plane, edit samples)
    8 => every_nth<8>(row, plane, edit samples)
    else => panic("PNG has no pixel of that size")
  }
}

fn blank_rows(header: Header) -> Rows { List.filled(header.height, List.filled(header.width, 0)) }

fn read_pass(header: Header, pass: Pass, edit stored: [u8], edit planes: [Plane]) {
  var above = List.filled(pass.row_size, u8(0)), samples = List.filled(pass.width, u8(0))
  for y in 0..pass.height {
    start = y * (pass.row_size + 1)
    filter = stored[start]
    edit row = stored[start + 1..start + 1 + pass.row_size]
    filters.unfilter(filter, header.pixel_size(), edit row, above)
    above.copy_from(row)
    for index in 0..planes.size {
      edit target = planes[index].rows[pass.top + y * pass.step_y]
      if pass.step_x == 1 {
        unpack(header, row, index, edit target)
      } else {
        unpack(header, row, index, edit samples)
        for x, sample in samples { target[pass.left + x * pass.step_x] = sample }
      }
    }
  }
}

// Returns the samples as they're stored, and whether anything follows them in `compressed`.
fn read_planes(header: Header, compressed: [u8]) -> (List<Plane>, Bool) {
  passes = header.passes()
  size = passes.sum(pass => pass.height * (pass.row_size + 1))
  var inflated = inflate.inflate(compressed, size) catch _ { fail Problem.bad_pixels }
  var planes = List.filled_by(header.pixel_size(), index => Plane {
    channel: header.channels[index / header.sample_size()],
    is_low_byte: index % header.sample_size() == 1,
    rows: blank_rows(header),
  })

  var start = 0
  for pass in passes {
    read_pass(header, pass, edit inflated.bytes[start..], edit planes)
    start += pass.height * (pass.row_size + 1)
  }

  (planes, inflated.input_used < compressed.size)
}

fn looked_up(indexes: Rows, channel: Channel, table: [u8]) -> Plane {
  rows = indexes.map(row => row.map(index => table.get(index) else fail Problem.bad_palette))
  Plane { channel, rows }
}

fn expand_palette(take indexes: Plane, palette: [u8], alphas: [u8]?) -> List<Plane> {
  colors = palette.chunks(3).list()
  if palette.size % 3 != 0 or colors.size > 256 { fail Problem.bad_palette }
  is_gray = colors.all(color => color[0] == color[1] and color[1] == color[2])
  channels: List<Channel> = if is_gray { [:gray] } else { [:red, :green, :blue] }
  var planes = List.filled_by(channels.size, at => {
    looked_up(indexes.rows, channels[at], colors.map(color => color[at]))
  })

  if alphas is some(listed) {
    if listed.size > colors.size { fail Problem.bad_palette }
    var table = listed.list()
    table.grow_to(colors.size, opaque)
    planes.push(looked_up(indexes.rows, :alpha, table))
  }

  planes.push(indexes)
  planes
}

// Entries that no pixel uses have room for a note, though editors pad a palette with grays. And
// letters can be drawn in a second entry of the same color, where nobody sees them.
fn palette_hides_data(indexes: Rows, palette: [u8]) -> Bool {
  var is_used = [false; 256], used_colors = Set<List<u8>>()
  for row in indexes {
    for index in row { is_used[index] = true }
  }

  for index, color in palette.chunks(3).list().first_items(256) {
    if is_used[index] {
      if used_colors.has(color) { return true }
      used_colors.add(color.list())
    } else if color.any(sample => sample != color[0]) {
      return true
    }
  }

  false
}

// A file with no alpha channel can name one color, the key, that's fully transparent.
fn add_alpha_for_key(header: Header, key: [u8], edit planes: List<Plane>) {
  if key.size != 2 * header.channels.size { fail Problem.bad_palette }
  var rows = blank_rows(header)
  for index, plane in planes {
    wanted = if header.depth == 16 {
      key[index]
    } else {
      key[2 * index + 1] & (255 >> (8 - header.depth))
    }

    for y, samples in plane.rows {
      edit alphas = rows[y]
      for x, sample in samples {
        alphas[x] |= if sample == wanted { 0 } else { opaque }
      }
    }
  }

  if header.depth == 16 { planes.push(Plane { channel: :alpha, rows }) }
  planes.push(Plane { channel: :alpha, is_low_byte: header.depth == 16, rows })
}

// Stretches gray of 1, 2 or 4 bits to 8.
fn stretch(edit gray: Plane, depth: Int) {
  factor = u8(255 / ((1 << depth) - 1))
  for edit row in gray.rows {
    for edit sample in row { sample *= factor }
  }
}

pub fn read_png(file: [u8]) -> Picture {
  // No animation is read, since its still image needn't be one that a browser ever shows.
  claim if succeeds {
    any chunks.split(_) returned found {
      every chunk in found.0 { chunk.name != "acTL" }
    }
  }

  (parts, has_tail) = chunks.split(file)
  header = read_header(parts.first() else fail Problem.bad_header)
  if parts.any(chunk => chunk.name == "acTL") { fail Problem.animated }
  has_palette = header.channels.has(:palette_index)
  var compressed = List<u8>(), palette: [u8]? = none, transparent: [u8]? = none
  var hints = Hints(), has_other_chunks = false
  for chunk in parts[1..] {
    if chunk.name == "IDAT" {
      compressed.extend(chunk.body)
    } else if chunk.name == "PLTE" and has_palette {
      if palette is not none { fail Problem.bad_palette }
      palette = chunk.body
    } else if chunk.name == "tRNS" and not header.channels.has(:alpha) {
      if transparent is not none { fail Problem.bad_palette }
      transparent = chunk.body
    } else if chunk.name[0] is 'a'..='z' or chunk.name == "PLTE" {
      if not hints.add(chunk.name, chunk.body) { has_other_chunks = true }
    } else {
      fail Problem.unknown_chunk
    }
  }

  var (planes, has_spare_bytes) = read_planes(header, compressed)
  var has_spare_colors = false
  if has_palette {
    colors = palette else fail Problem.bad_palette
    has_spare_colors = palette_hides_data(planes[0].rows, colors)
    planes = expand_palette(planes.remove(0), colors, transparent)
  } else {
    if transparent is some(key) { add_alpha_for_key(header, key, edit planes) }
    if header.depth < 8 { stretch(edit planes[0], header.depth) }
  }

  page = Page { width: header.width, height: header.height, planes }
  has_idle_table = transparent is not none and transparency_of(page) == :absent
  Picture {
    page,
    hints,
    has_extra_data: has_tail
      or has_other_chunks
      or has_spare_bytes
      or has_spare_colors
      or has_idle_table,
    asks_for_turn: parts.any(chunk => chunk.name == "eXIf" and exif.asks_for_turn(chunk.body)),
  }
}
