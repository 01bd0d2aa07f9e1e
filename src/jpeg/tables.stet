// The tables that a JPEG has defined so far. A later one replaces one of the same kind and number.
import ./huffman { Code, max_code_bits }
import ./padding { is_padding }
import ./segments { Problem }

// A block's first coefficient is its average, called DC. The other 63 are called AC.
pub type Kind = quantization | dc | ac

// What each of a block's coefficients is multiplied by.
pub type Steps = [u16; 64]

// `is_used` has every definition that the file has held, even one that has been replaced.
pub type Tables { definitions: Map<(Kind, u8), List<u8>>, is_used: Map<List<u8>, Bool> }

pub fn Tables.new() -> Tables { Tables { definitions: Map(), is_used: Map() } }

// Takes the table that `rest` begins with, whose first byte holds its number. Returns its size.
fn Tables.define(edit self, kind: Kind, size: Int, rest: [u8]) -> Int {
  number = rest[0] & 15
  if number > 3 or rest[0] >> 4 > 1 { fail Problem.bad_segment }
  definition = (rest.slice(1, 1 + size) else fail Problem.bad_segment).list()
  _ = @is_used.get_or_insert(definition, false)
  @definitions[(kind, number)] = definition
  1 + size
}

pub fn Tables.add_quantization(edit self, body: [u8]) {
  var at = 0
  while at < body.size {
    at += @define(:quantization, if body[at] < 16 { 64 } else { 128 }, body[at..])
  }
}

pub fn Tables.add_huffman(edit self, body: [u8]) {
  var at = 0
  while at < body.size {
    counts = body.slice(at + 1, at + 1 + max_code_bits) else fail Problem.bad_segment
    size = counts.size + counts.sum(count => Int(count))
    at += @define(if body[at] < 16 { :dc } else { :ac }, size, body[at..])
  }
}

fn Tables.use(edit self, kind: Kind, number: u8) -> List<u8> {
  definition = @definitions.get((kind, number)) else fail Problem.bad_segment
  @is_used[definition] = true
  definition
}

pub fn Tables.code(edit self, kind: Kind, number: u8) -> Code { Code(@use(kind, number)) }

pub fn Tables.steps(edit self, number: u8) -> Steps {
  stored = @use(:quantization, number)
  var steps = [u16(0); 64]
  for at in 0..64 {
    steps[at] = if stored.size == 64 { stored[at] } else { stored.load_be16(2 * at) }
  }

  steps
}

pub fn Tables.has_extra_data(self) -> Bool {
  @is_used.any((definition, is_used) => not is_used and not is_padding(definition))
}
