// Tells a file's format by its content, whatever its name, and reads it.
import ./picture { Picture }
import ./png/chunks
import ./png/reading { read_png }

pub data Refusal { message: Text }

// Viewers look this far for a PDF's header.
const pdf_header_room = 1024

pub fn read_picture(file: [u8]) -> Picture {
  if file.starts_with(chunks.signature) {
    return read_png(file) catch problem { fail Refusal { message: problem.message } }
  }

  if file.first_items(pdf_header_room).contains("%PDF-") {
    fail Refusal { message: "it's a PDF, so export its pages as images first" }
  }

  fail Refusal { message: "it isn't a PNG file, so convert it to one first" }
}
