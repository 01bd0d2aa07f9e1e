// A JPEG file is a list of markers, most of which begin a segment. Coded pixels follow each scan's.
import ../picture { too_large_message }

pub const signature: [u8; 2] = [0xff, 0xd8]

pub table Problem | message: Str {
  cut_short       | "the JPEG file is cut short"
  bad_segment     | "the JPEG file is damaged: a header or a table is missing or isn't valid"
  bad_pixels      | "the JPEG file's pixel data is damaged or cut short"
  other_coding    | "the JPEG file is unsupported: it's arithmetic coded, lossless or hierarchical"
  other_depth     | "the JPEG file is unsupported: its samples don't have 8 bits"
  other_colors    | "the JPEG file is unsupported: it's in CMYK, or isn't gray or color"
  other_sampling  | "the JPEG file is unsupported: its subsampling isn't a usual one"
  late_height     | "the JPEG file is unsupported: its header leaves out its height"
  too_large       | too_large_message
}

pub type Marker =
  | sequential_frame
  | progressive_frame
  | other_coding
  | huffman_tables
  | quantization_tables
  | restart_interval
  | scan
  | restart(u8)  // they count from 0 to 7, and start again
  | end
  | note(u8)  // an application's segment, a comment or an extension

fn marker_of(code: u8) -> Marker {
  match code {
    0xc0 | 0xc1 => :sequential_frame
    0xc2 => :progressive_frame
    0xc4 => :huffman_tables
    0xc3 | 0xc5..=0xcf | 0xde | 0xdf | 0xf7 => :other_coding
    0xd0..=0xd7 => :restart(code - 0xd0)
    0xd9 => :end
    0xda => :scan
    0xdb => :quantization_tables
    0xdd => :restart_interval
    0xdc | 0xe0..=0xf6 | 0xf8..=0xfe => :note(code)
    else => fail Problem.bad_segment
  }
}

// What's left of a file.
pub data Input { rest: [u8] }

// A marker may be padded with any number of 0xff bytes.
pub fn Input.marker(edit self) -> Marker {
  at = @rest.find_where(byte => byte != 0xff) else fail Problem.cut_short
  if at == 0 { fail Problem.bad_segment }
  code = @rest[at]
  @rest = @rest[at + 1..]
  marker_of(code)
}

// Reads the segment that a marker began. Its size counts the two bytes that give it.
pub fn Input.body(edit self) -> [u8] {
  size = @rest.be16(0) else fail Problem.cut_short
  if size < 2 { fail Problem.bad_segment }
  body = @rest.slice(2, size) else fail Problem.cut_short
  @rest = @rest[size..]
  body
}

// Reads coded pixels up to the next marker. Among them, 0xff is stored with a zero after it.
pub fn Input.coded_bytes(edit self) -> List<u8> {
  var bytes = List<u8>()
  loop {
    at = @rest.find(0xff) else fail Problem.cut_short
    bytes.extend(@rest[..at])
    @rest = @rest[at..]
    if @rest.get(1) != 0 { return bytes }
    bytes.push(0xff)
    @rest = @rest[2..]
  }
}
