// EXIF data can ask for a page to be shown turned or mirrored, as a phone's photos often are.

const orientation_tag = 0x112
const long_type = 4
const entry_size = 12

pub type Orientation = Int where 1 <= it <= 8

type Tiff { bytes: [u8], is_big_endian: Bool }

fn Tiff.short(self, at: Int) -> u16? {
  if @is_big_endian { @bytes.be16(at) } else { @bytes.le16(at) }
}

fn Tiff.long(self, at: Int) -> u32? {
  if @is_big_endian { @bytes.be32(at) } else { @bytes.le32(at) }
}

// It's 1 for a page that's stored upright.
fn Tiff.orientation(self) -> Int? {
  directory = Int(try @long(4))
  for index in 0..Int(try @short(directory)) {
    entry = directory + 2 + entry_size * index
    if (try @short(entry)) != orientation_tag { continue }
    is_long = @short(entry + 2) == long_type
    return if is_long { Int(try @long(entry + 8)) } else { Int(try @short(entry + 8)) }
  }

  none
}

// A viewer ignores an orientation that it can't read, and so does this.
pub fn asks_for_turn(body: [u8]) -> Bool {
  // Some converters leave in the prefix that a JPEG has.
  bytes = body.strip_prefix("Exif\0\0") else body
  Tiff { bytes, is_big_endian: bytes.starts_with("MM") }.orientation() is some(2..=8)
}

// Returns none unless a JPEG's segment is EXIF data with an orientation that viewers can read.
pub fn jpeg_orientation(body: [u8]) -> Orientation? {
  if not body.starts_with("Exif\0") { return none }
  bytes = try body.slice(6, body.size)
  is_big_endian = bytes.starts_with("MM\0*")
  if not is_big_endian and not bytes.starts_with("II*\0") { return none }
  Orientation.of(try Tiff { bytes, is_big_endian }.orientation())
}
