// Tells a file's format by its content, whatever its name, and reads it.
import ./jpeg/reading as jpeg
import ./jpeg/segments
import ./picture { Picture }
import ./png/chunks
import ./png/reading { read_png }

pub data Refusal { message: Text }

// Viewers look this far for a PDF's header.
const pdf_header_room = 1024

pub fn read_picture(file: [u8]) -> Picture {
  // Whatever begins as a JPEG does is known for one from here on.
  claim if succeeds and file.size >= 2 and file[0] == 0xff and file[1] == 0xd8 { result.is_jpeg }

  if file.starts_with(segments.signature) {
    return jpeg.read_jpeg(file) catch problem { fail Refusal { message: problem.message } }
  }

  if file.starts_with(chunks.signature) {
    return read_png(file) catch problem { fail Refusal { message: problem.message } }
  }

  if file.first_items(pdf_header_room).contains("%PDF-") {
    fail Refusal { message: "it's a PDF, so export its pages as images first" }
  }

  fail Refusal { message: "it isn't a PNG or JPEG file, so convert it to one first" }
}
