// The chunks that say how large and how bright a page is shown, which are the only ones that are
// passed on. Even these have room for a name, so each has to hold values that a real page would.

pub table Hint | chunk_name: Str | size: Int {
  resolution   | "pHYs"          | 9
  gamma        | "gAMA"          | 4
  primaries    | "cHRM"          | 32
  srgb         | "sRGB"          | 1
}

// Over 10,000 dpi.
const max_pixels_per_meter = 400_000

// These and the primaries are in 100,000ths, as PNG stores them.
const min_gamma = 10_000
const max_gamma = 300_000

// The x and y of white, red, green and blue in sRGB, Adobe RGB, Display P3 and Rec. 2020.
const standard_primaries: [[Int; 8]; 4] = [
  [31270, 32900, 64000, 33000, 30000, 60000, 15000, 6000],
  [31270, 32900, 64000, 33000, 21000, 71000, 15000, 6000],
  [31270, 32900, 68000, 32000, 26500, 69000, 15000, 6000],
  [31270, 32900, 70800, 29200, 17000, 79700, 13100, 4600],
]

// Some editors round the other way.
fn matches(body: [u8], primaries: [Int; 8]) -> Bool {
  for at in 0..8 {
    if (Int(body.load_be32(4 * at)) - primaries[at]).abs() > 1 { return false }
  }

  true
}

// Whether there are three bytes in a row that could be printed, in ASCII or UTF-8.
pub spec fn holds_text(body: [u8]) -> Bool {
  any at in 2..body.size {
    body[at - 2] >= ' ' and body[at - 1] >= ' ' and body[at] >= ' '
  }
}

fn is_ordinary(hint: Hint, body: [u8]) -> Bool {
  claim if result { body.size <= 32 and not holds_text(body) }

  body.size == hint.size and match hint {
    :resolution =>
      max(body.load_be32(0), body.load_be32(4)) <= max_pixels_per_meter and body[8] <= 1
    :gamma => min_gamma <= body.load_be32(0) <= max_gamma
    :primaries => standard_primaries.any(primaries => matches(body, primaries))
    :srgb => body[0] <= 3
  }
}

pub type Hints { pub readonly bodies: Map<Hint, List<u8>> }
  // Nothing that's passed on has room for a thumbnail, or holds a word.
  claim every _, body in @bodies { body.size <= 32 and not holds_text(body) }

pub fn Hints.new() -> Hints { Hints { bodies: Map() } }

// Returns false if the chunk isn't an ordinary hint, or is a second one of its kind.
pub fn Hints.add(edit self, name: [u8], body: [u8]) -> Bool {
  hint = Hint.all.first_where(hint => name == hint.chunk_name) else return false
  if @bodies.has(hint) or not is_ordinary(hint, body) { return false }
  @bodies[hint] = body.list()
  true
}
