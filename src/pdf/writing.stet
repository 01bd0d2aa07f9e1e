// Writes a PDF from nothing but the fixed pages' PNG files. A PDF can hold PNG's compressed rows as
// they are, so each sheet has the very bytes of its page's pixels.
import ../png/chunks
import ./sheets { points_text, sheet_for }

pub const pdf_name = "document.pdf"

// The catalog and the list of pages come first. Then each page has itself, its drawing and its
// image.
const first_page_object = 3
const objects_per_page = 3

// The usual index has ten digits for where each object is.
const max_table_offset = 9_999_999_999

// `offsets` has where each object began.
type Writer { size: Int = 0, offsets: List<Int> = [] }

fn Writer.put<E>(edit self, bytes: [u8], add: fn([u8]) fails E) {
  add(bytes)
  @size += bytes.size
}

fn Writer.put_object<E>(edit self, entries: Str, stream: [[u8]], add: fn([u8]) fails E) {
  @offsets.push(@size)
  @put("{@offsets.size} 0 obj\n<<{entries}", add)
  if stream.is_empty() { return @put(" >>\nendobj\n", add) }
  @put(" /Length {stream.sum(piece => piece.size)} >>\nstream\n", add)
  for piece in stream { @put(piece, add) }
  @put("\nendstream\nendobj\n", add)
}

fn Writer.put_page<E>(edit self, png_file: [u8], add: fn([u8]) fails E) {
  (parts, _) = chunks.split(png_file) catch _ { panic("a fixed page is a PNG file") }
  header = parts[0].body
  (width, height, depth) = (Int(header.load_be32(0)), Int(header.load_be32(4)), header[8])
  (colors, space) = if header[9] == 0 { (1, "DeviceGray") } else { (3, "DeviceRGB") }
  sheet = match parts.first_where(part => part.name == "pHYs" and part.body[8] == 1) {
    some(part) => sheet_for(width, height, part.body.load_be32(0), part.body.load_be32(4))
    none => sheet_for(width, height, 0, 0)
  }

  (across, down, page) = (points_text(sheet.width), points_text(sheet.height), @offsets.size + 1)
  @put_object(
    " /Type /Page /Parent 2 0 R /MediaBox [0 0 {across} {down}] /Contents {page + 1} 0 R"
      + " /Resources << /XObject << /Im {page + 2} 0 R >> >>",
    [],
    add,
  )
  drawing = "q {across} 0 0 {down} 0 0 cm /Im Do Q"
  @put_object("", [drawing.bytes], add)
  @put_object(
    " /Type /XObject /Subtype /Image /Width {width} /Height {height} /ColorSpace /{space}"
      + " /BitsPerComponent {depth} /Filter /FlateDecode /DecodeParms << /Predictor 15"
      + " /Colors {colors} /BitsPerComponent {depth} /Columns {width} >>",
    parts.filter(part => part.name == "IDAT").map(part => part.body),
    add,
  )
}

fn Writer.put_index<E>(edit self, add: fn([u8]) fails E) {
  (start, count) = (@size, @offsets.size + 1)
  if start <= max_table_offset {
    table = @offsets.map(offset => "{offset.zero_pad(10)} 00000 n \n").join("")
    @put("xref\n0 {count}\n0000000000 65535 f \n{table}", add)
    @put("trailer\n<< /Size {count} /Root 1 0 R >>\n", add)
  } else {
    // This kind of index is an object too, so it lists itself.
    var rows = concat([[u8(0); 9], [255, 255]])
    for offset in @offsets + [start] { rows.extend(concat([[1], u64(offset).be_bytes(), [0, 0]])) }
    @put_object(" /Type /XRef /W [1 8 2] /Size {count + 1} /Root 1 0 R", [rows[..]], add)
  }

  @put("startxref\n{start}\n%%EOF\n", add)
}

// Passes the PDF to `add`, a piece at a time. Version 1.5 is the first with samples of 16 bits.
pub fn write_pdf<E>(png_files: [List<u8>], add: fn([u8]) fails E) {
  var writer = Writer {}
  writer.put(concat(["%PDF-1.5\n%", [0xe2, 0xe3, 0xcf, 0xd3], "\n"]), add)
  writer.put_object(" /Type /Catalog /Pages 2 0 R", [], add)
  pages = List.filled_by(png_files.size, at => "{first_page_object + objects_per_page * at} 0 R")
  writer.put_object(" /Type /Pages /Count {pages.size} /Kids [{pages.join(" ")}]", [], add)
  for file in png_files { writer.put_page(file, add) }
  writer.put_index(add)
}
