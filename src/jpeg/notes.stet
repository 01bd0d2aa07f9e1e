// The segments that aren't part of the pixels. Nothing is kept of them but a few numbers.
import ../exif { Orientation, jpeg_orientation }
import ../png/hints { Hints }
import ../turning { swaps_sides }

const jfif_code = 0xe0
const exif_code = 0xe1
const adobe_code = 0xee
const plain_jfif_size = 14
const plain_adobe_size = 12

// A unit of 1 is dots per inch, 2 is dots per centimeter, and 0 only gives a pixel's shape.
data Density { unit: u8, across: u16, down: u16 }

pub type Notes { density: Density? = none, adobe_transform: u8? = none, turn: Orientation? = none }

pub fn Notes.new() -> Notes { Notes {} }

// Returns false unless the segment is the first plain header of its kind. A longer one can hold a
// thumbnail, or anything at all.
pub fn Notes.add(edit self, code: u8, body: [u8]) -> Bool {
  if code == jfif_code and body.starts_with("JFIF\0") and body.size >= plain_jfif_size {
    if @density is not none { return false }
    @density = Density { unit: body[7], across: body.load_be16(8), down: body.load_be16(10) }
    return body.size == plain_jfif_size and body.load_be16(12) == 0
  }

  if code == adobe_code and body.starts_with("Adobe") and body.size >= plain_adobe_size {
    return replace(edit @adobe_transform, body[11]) is none and body.size == plain_adobe_size
  }

  if code == exif_code and @turn is none { @turn = jpeg_orientation(body) }
  false
}

pub fn Notes.orientation(self) -> Orientation { @turn else 1 }

// Whether three components are red, green and blue, and not Y, Cb and Cr. This is libjpeg's rule.
pub fn Notes.says_rgb(self, component_ids: [u8]) -> Bool {
  if @density is not none { return false }
  if @adobe_transform is some(transform) { transform == 0 } else { component_ids == "RGB" }
}

// PNG counts pixels per meter, or else has no unit either.
fn png_density(unit: u8, dots: u16) -> u32 {
  match unit {
    1 => (u32(dots) * 10_000 + 127) / 254
    2 => u32(dots) * 100
    else => dots
  }
}

// Adds the upright page's resolution. Returns false if it isn't ordinary, and so is left out.
pub fn Notes.add_resolution(self, edit hints: Hints) -> Bool {
  some(Density { unit, across, down }) = @density else return true
  if unit > 2 { return false }
  if across == 0 or down == 0 or (unit == 0 and across == down) { return true }
  var x = png_density(unit, across), y = png_density(unit, down)
  if swaps_sides(@orientation()) { swap(edit x, edit y) }
  hints.add("pHYs", concat([x.be_bytes(), y.be_bytes(), [min(unit, 1)]]))
}
