// A PNG file is a signature and then a list of named chunks.
import crc
import ../picture { too_large_message }

pub const signature: [u8; 8] = [0x89, 'P', 'N', 'G', '\r', '\n', 0x1a, '\n']

pub table Problem | message: Str {
  not_png         | "it isn't a PNG file, so convert it to one first"
  cut_short       | "the PNG file is cut short"
  bad_checksum    | "the PNG file is damaged: a checksum is wrong"
  bad_header      | "the PNG file's header isn't valid"
  bad_palette     | "the PNG file's palette or transparency table isn't valid"
  bad_pixels      | "the PNG file's pixel data is damaged, or isn't the size that its header gives"
  unknown_chunk   | "the PNG file has an essential part that isn't in the standard"
  animated        | "the PNG file is animated, so save the frame that you want by itself"
  too_large       | too_large_message
}

pub data Chunk { name: [u8], body: [u8] }

// Returns the chunks before IEND, and whether the file holds anything in or after IEND.
pub fn split(file: [u8]) -> (List<Chunk>, Bool) {
  var rest = file.strip_prefix(signature) else fail Problem.not_png
  var chunks = List<Chunk>()
  loop {
    size = rest.be32(0) else fail Problem.cut_short
    end = 8 + Int(size)
    checksum = rest.be32(end) else fail Problem.cut_short
    if crc.crc32(0, rest[4..end]) != checksum { fail Problem.bad_checksum }
    chunk = Chunk { name: rest[4..8], body: rest[8..end] }
    if chunk.name == "IEND" { return (chunks, rest.size > 12) }
    chunks.push(chunk)
    rest = rest[end + 4..]
  }
}

pub fn add_chunk(edit file: List<u8>, name: [u8], body: [u8]) {
  file.put_be32(u32(body.size))
  file.extend(name)
  file.extend(body)
  file.put_be32(crc.crc32(crc.crc32(0, name), body))
}
