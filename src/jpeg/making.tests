// Makes simple JPEG files for the other tests.
import cursor/bits
import ../geometry { Rect, rect }

pub fn segment(code: u8, body: [u8]) -> List<u8> {
  concat([[0xff, code], u16(body.size + 2).be_bytes(), body])
}

// A unit of 1 is dots per inch, 2 is dots per centimeter, and 0 only gives a pixel's shape.
pub fn jfif(unit: u8 = 0, across: u16 = 1, down: u16 = 1) -> List<u8> {
  segment(0xe0, concat(["JFIF\0", [1, 1, unit], across.be_bytes(), down.be_bytes(), [0, 0]]))
}

pub fn orientation_note(orientation: u8) -> List<u8> {
  entry = [u8(1), 18, 0, 3, 0, 0, 0, 1, 0, orientation, 0, 0]
  segment(0xe1, concat(["Exif\0\0MM\0*", [0, 0, 0, 8, 0, 1], entry, [0, 0, 0, 0]]))
}

// White paper with patches on it, after the given segments. Each block of 8 by 8 is all of the
// tone at its top left corner, so it's decoded exactly.
pub fn gray_jpeg(width: Int, height: Int, patches: [(Rect, u8)], notes: [u8] = []) -> List<u8> {
  var writer = bits.Writer.new(), last = 128
  for y in 0..height by 8 {
    for x in 0..width by 8 {
      level = Int(patches.last_where(patch => patch.0.contains(rect(x, y, 1, 1)))?.1 else 255)
      size = (level - last).abs().bit_width()
      writer.put(size, 4)
      writer.put(if level < last { level - last - 1 } else { level - last }, size)
      writer.put(0, 1)
      last = level
    }
  }

  writer.put(255, (8 - writer.pending % 8) % 8)
  frame = concat([[8], u16(height).be_bytes(), u16(width).be_bytes(), [1, 1, 0x11, 0]])
  concat([
    [0xff, 0xd8],
    notes,
    segment(0xdb, concat([[0], [u8(8); 64]])),
    segment(0xc0, frame),
    segment(0xc4, concat([[0, 0, 0, 0, 9], [u8(0); 12], [0, 1, 2, 3, 4, 5, 6, 7, 8]])),
    segment(0xc4, concat([[0x10, 1], [u8(0); 16]])),
    segment(0xda, [1, 1, 0, 0, 63, 0]),
    writer.finish().replace([0xff], [0xff, 0]),
    [0xff, 0xd9],
  ])
}
