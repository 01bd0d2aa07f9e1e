import ../drawing { deepened, filled_page }
import ../png/hints { Hints }
import ../png/writing { write_png }

fn pdf_of(png_files: [List<u8>]) -> List<u8> {
  var pdf = List<u8>()
  write_pdf(png_files, piece => pdf.extend(piece))
  pdf
}

test "a PDF has each page's compressed rows, and nothing else but what shows them" {
  var hints = Hints()
  expect hints.add("pHYs", [0, 0, 15, 97, 0, 0, 30, 194, 1]) and hints.add("sRGB", [0])
  file = write_png(deepened(filled_page(50, 25, [(:red, 1), (:green, 2), (:blue, 3)])), hints)
  rows = chunks.split(file).0[3].body.list()
  before = """
    1 0 obj
    << /Type /Catalog /Pages 2 0 R >>
    endobj
    2 0 obj
    << /Type /Pages /Count 1 /Kids [3 0 R] >>
    endobj
    3 0 obj
    << /Type /Page /Parent 2 0 R /MediaBox [0 0 36 9] /Contents 4 0 R /Resources << /XObject << /Im 5 0 R >> >> >>
    endobj
    4 0 obj
    << /Length 26 >>
    stream
    q 36 0 0 9 0 0 cm /Im Do Q
    endstream
    endobj
    5 0 obj
    << /Type /XObject /Subtype /Image /Width 50 /Height 25 /ColorSpace /DeviceRGB /BitsPerComponent 16 /Filter /FlateDecode /DecodeParms << /Predictor 15 /Colors 3 /BitsPerComponent 16 /Columns 50 >> /Length {rows.size} >>
    stream

    """
  objects =
    concat(["%PDF-1.5\n%", [0xe2, 0xe3, 0xcf, 0xd3, '\n'], before, rows, "\nendstream\nendobj\n"])
  var index = "xref\n0 6\n0000000000 65535 f \n"
  for number in 1..=5 {
    offset = objects.find_bytes("{number} 0 obj") else panic("it's there")
    index.add("{offset.zero_pad(10)} 00000 n \n")
  }

  end = "trailer\n<< /Size 6 /Root 1 0 R >>\nstartxref\n{objects.size}\n%%EOF\n"
  expect pdf_of([file]) == concat([objects, index, end])
}

test "a resolution with no unit doesn't size the sheet" {
  var hints = Hints()
  expect hints.add("pHYs", [0, 0, 15, 97, 0, 0, 30, 194, 0])
  pdf = pdf_of([write_png(filled_page(50, 25, [(:gray, 1)]), hints)])
  expect pdf.contains("/MediaBox [0 0 1224 612]") and pdf.contains("/DeviceGray")
}

test "a PDF of over ten gigabytes gets an index with room for its offsets" {
  var writer = Writer { size: 0x3_0000_0000, offsets: [15] }, index = List<u8>()
  writer.put_index(piece => index.extend(piece))
  expect index == concat([
    "2 0 obj\n<< /Type /XRef /W [1 8 2] /Size 3 /Root 1 0 R /Length 33 >>\nstream\n",
    [0, 0, 0, 0, 0, 0, 0, 0, 0, 255, 255],
    [1, 0, 0, 0, 0, 0, 0, 0, 15, 0, 0],
    [1, 0, 0, 0, 3, 0, 0, 0, 0, 0, 0],
    "\nendstream\nendobj\nstartxref\n12884901888\n%%EOF\n",
  ])
}
