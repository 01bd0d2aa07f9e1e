// Many encoders write tables for color even in a gray file. A table that no scan uses has room for
// a note, unless it's one of these.
import codec

// The standard's examples for color, from its Annex K. The rest of the steps are 99.
const color_steps: [Int; 14] = [17, 18, 18, 24, 21, 24, 47, 26, 26, 47, 99, 66, 56, 66]

const color_codes: List<Text> = [
  "00030101010101010101010000000000000102030405060708090a0b",
  "00020102040403040705040400010277000102031104052131061241510761711322328108144291a1b1c109233352"
    + "f0156272d10a162434e125f11718191a262728292a35363738393a434445464748494a535455565758595a6364"
    + "65666768696a737475767778797a82838485868788898a92939495969798999aa2a3a4a5a6a7a8a9aab2b3b4b5"
    + "b6b7b8b9bac2c3c4c5c6c7c8c9cad2d3d4d5d6d7d8d9dae2e3e4e5e6e7e8e9eaf2f3f4f5f6f7f8f9fa",
]

// Encoders scale the steps by a quality from 1 to 100, as libjpeg does.
fn is_for_quality(definition: [u8], quality: Int) -> Bool {
  percent = if quality < 50 { 5000 / quality } else { 200 - 2 * quality }
  definition == List.filled_by(64, at => {
    step = if at < color_steps.size { color_steps[at] } else { 99 }
    u8(((step * percent + 50) / 100).clamp(1, 255))
  })
}

pub fn is_padding(definition: [u8]) -> Bool {
  if definition.all(byte => byte == definition[0]) { return true }
  for quality in 1..=100 {
    if is_for_quality(definition, quality) { return true }
  }

  color_codes.has(codec.hex(definition))
}
