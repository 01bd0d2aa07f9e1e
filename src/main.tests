// The tests in commands/ run the real main on a simulated machine, with these helpers.
import random
import server/scenarios { CommandResult, read_file, read_file_bytes, run_command, write_file }
import ./drawing { draw, filled_page, inked_page, patched_page }
import ./geometry { Rect, rect }
import ./page { Page }
import ./png/chunks { add_chunk }
import ./png/hints { Hints }
import ./png/reading { read_png }

pub const bar = rect(20, 20, 50, 12)

pub fn png_of(page: Page) -> List<u8> { write_png(page, Hints()) }

pub fn inked_file(inks: [Rect]) -> List<u8> { png_of(inked_page(100, 60, inks)) }

pub fn white_file(width: Int, height: Int, patches: [(Rect, u8)]) -> List<u8> {
  png_of(patched_page(patches, width, height, paper: 255))
}

// The black bar, with a stroke of the given level inside it, at `x`.
pub fn bar_file(level: u8, x: Int = 30) -> List<u8> {
  png_of(patched_page([(bar, 0), (rect(x, 22, 2, 8), level)], 100, 60, paper: 235))
}

pub fn with_chunk(plain: [u8], name: Str, body: [u8]) -> List<u8> {
  header_end = 33
  var file = plain[..header_end].list()
  add_chunk(edit file, name, body)
  concat([file, plain[header_end..]])
}

pub const pdf_file =
  "%PDF-1.4\n1 0 obj\n<< /Type /Catalog >>\nendobj\ntrailer\n<< /Root 1 0 R >>\n%%EOF\n"

// Bars that are solid or not, some of them listed, among thin marks of any tone.
pub fn crowded_page(edit rng: random.Rng) -> (Page, Text) {
  var page = filled_page(120, 80, [(:gray, 255)]), list = ""
  for _ in 0..rng.between(1, 3) {
    stroke = rect(rng.below(81), rng.below(69), rng.between(10, 40), rng.between(6, 12))
    draw(edit page.planes[0], stroke, 0)
    page.planes[0].rows[stroke.top][stroke.left] = u8(rng.below(2))
    if rng.chance(0.3) { list.add("hide {report.position(stroke)} page.png\n") }
  }

  for _ in 0..rng.below(20) {
    mark = rect(rng.below(119), rng.below(71), rng.between(1, 2), rng.between(1, 10))
    draw(edit page.planes[0], mark, rng.choice([u8(0), 120, 202, 203]) else panic("not empty"))
  }

  (page, list)
}

pub fn with_tool(scene: fn()) {
  scenarios.run(main, autostart: false, () => {
    write_file("solid.png", bar_file(0))
    write_file("faint.png", bar_file(1))
    write_file("solid.txt", "hide 20 20 50 12 solid.png\n")
    write_file("both.txt", "# Jane Doe\nhide 20 20 50 12 solid.png\nhide 20 20 50 12 faint.png\n")
    scene()
  })
}

pub fn refusal(message: Str) -> CommandResult {
  CommandResult { exit_code: 2, stderr: "blackout: {message}\n" }
}

pub fn saved(path: Str) -> List<u8> { read_file_bytes(path) else panic("it was written") }
pub fn saved_text(path: Str) -> Text { read_file(path) else panic("it was written") }
pub fn saved_page(path: Str) -> Page { read_png(saved(path)).page }

fn last_line(result: CommandResult) -> Text { result.stdout.lines().last() else panic("it prints") }

// The number that the last line gives for a reason, or 0 if it doesn't give that reason.
pub fn count_after(reason: Str, result: CommandResult) -> Int {
  line = last_line(result)
  rest = line.cut_text(reason).1 else return 0
  rest.cut(' ').0.to_int() else panic("a number follows")
}

// These use the thickness of a Letter page at 300 dpi, so that a test need only draw part of one.
pub const check_at_300_dpi = "check page.png -a list.txt --thickness 21"
pub const fix_at_300_dpi = "fix page.png -a list.txt --thickness 21 -o out"

// Fixes the top left part of a white page, and returns what's printed and the page that's written.
pub fn fixed_at_300_dpi(patches: [(Rect, u8)], line: Str) -> (CommandResult, Page) {
  write_file("page.png", white_file(2300, 950, patches))
  write_file("list.txt", if line == "" { "" } else { "{line} page.png" })
  result = run_command(fix_at_300_dpi)
  (result, saved_page("out/pages/page.png"))
}

pub fn has_tone(page: Page, area: Rect, tone: Int) -> Bool {
  page.planes[0].rows[area.top..area.bottom].all(row => {
    row[area.left..area.right].all(sample => sample == tone)
  })
}
