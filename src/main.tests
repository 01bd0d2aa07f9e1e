// The tests in commands/ run the real main on a simulated machine, with these helpers.
import random
import server/scenarios { CommandResult, read_file, read_file_bytes, run_command, write_file }
import ./drawing { any_rect, draw, filled_page, in_black, inked_page, patched_page }
import ./geometry { Rect, bounds_of, rect }
import ./jpeg/making { gray_jpeg }
import ./page { Page, Plane }
import ./png/chunks { add_chunk, signature }
import ./png/hints { Hints }
import ./png/reading { read_png }
import ./runs { runs_of, without }
import ./zlib/deflate { deflate }

pub const bar = rect(20, 20, 50, 12)

pub fn png_of(page: Page) -> List<u8> { write_png(page, Hints()) }

pub fn inked_file(inks: [Rect]) -> List<u8> { png_of(inked_page(100, 60, inks)) }

pub fn white_file(width: Int, height: Int, patches: [(Rect, u8)]) -> List<u8> {
  png_of(patched_page(patches, width, height, paper: 255))
}

// The black bar, with a stroke of the given level inside it, at `x`.
pub fn bar_file(level: u8, x: Int = 30) -> List<u8> {
  png_of(patched_page([(bar, 0), (rect(x, 22, 2, 8), level)], 100, 60, paper: 235))
}

pub fn with_chunk(plain: [u8], name: Str, body: [u8]) -> List<u8> {
  header_end = 33
  var file = plain[..header_end].list()
  add_chunk(edit file, name, body)
  concat([file, plain[header_end..]])
}

pub const pdf_file =
  "%PDF-1.4\n1 0 obj\n<< /Type /Catalog >>\nendobj\ntrailer\n<< /Root 1 0 R >>\n%%EOF\n"

// Bars that are solid or not, some of them listed, among thin marks of any tone.
fn crowded_page(edit rng: random.Rng) -> (Page, Text) {
  var page = filled_page(120, 80, [(:gray, 255)]), list = ""
  for _ in 0..rng.between(1, 3) {
    stroke = rect(rng.below(81), rng.below(69), rng.between(10, 40), rng.between(6, 12))
    draw(edit page.planes[0], stroke, 0)
    page.planes[0].rows[stroke.top][stroke.left] = u8(rng.below(2))
    if rng.chance(0.3) { list.add("hide {report.position(stroke)} page.png\n") }
  }

  for _ in 0..rng.below(20) {
    mark = rect(rng.below(119), rng.below(71), rng.between(1, 2), rng.between(1, 10))
    draw(edit page.planes[0], mark, rng.choice([u8(0), 120, 202, 203]) else panic("not empty"))
  }

  (page, list)
}

pub fn with_tool(scene: fn()) {
  scenarios.run(main, autostart: false, () => {
    write_file("solid.png", bar_file(0))
    write_file("faint.png", bar_file(1))
    write_file("solid.txt", "hide 20 20 50 12 solid.png\n")
    write_file("both.txt", "# Jane Doe\nhide 20 20 50 12 solid.png\nhide 20 20 50 12 faint.png\n")
    scene()
  })
}

pub fn refusal(message: Str) -> CommandResult {
  CommandResult { exit_code: 2, stderr: "blackout: {message}\n" }
}

pub fn saved(path: Str) -> List<u8> { read_file_bytes(path) else panic("it was written") }
pub fn saved_text(path: Str) -> Text { read_file(path) else panic("it was written") }
fn saved_page(path: Str) -> Page { read_png(saved(path)).page }

fn last_line(result: CommandResult) -> Text { result.stdout.lines().last() else panic("it prints") }

// The number that the last line gives for a reason, or 0 if it doesn't give that reason.
fn count_after(reason: Str, result: CommandResult) -> Int {
  line = last_line(result)
  rest = line.cut_text(reason).1 else return 0
  rest.cut(' ').0.to_int() else panic("a number follows")
}

// These use the thickness of a Letter page at 300 dpi, so that a test need only draw part of one.
const check_at_300_dpi = "check page.png -a list.txt --thickness 21"
const fix_at_300_dpi = "fix page.png -a list.txt --thickness 21 -o out"

// Fixes the top left part of a white page, and returns what's printed and the page that's written.
fn fixed_at_300_dpi(patches: [(Rect, u8)], line: Str) -> (CommandResult, Page) {
  write_file("page.png", white_file(2300, 950, patches))
  write_file("list.txt", if line == "" { "" } else { "{line} page.png" })
  result = run_command(fix_at_300_dpi)
  (result, saved_page("out/pages/page.png"))
}

fn has_tone(page: Page, area: Rect, tone: Int) -> Bool {
  page.planes[0].rows[area.top..area.bottom].all(row => {
    row[area.left..area.right].all(sample => sample == tone)
  })
}

test "check passes a solid cover, and not one that's a single level off" with scenarios {
  with_tool(() => {
    expect run_command("check solid.png -a solid.txt") == CommandResult {
      stdout: """
        solid.png: 1 cover, 0 doubtful
          1. at 20 20 50 12, listed on line 1: safe
        Nothing doubtful was found.

        """,
    }

    expect run_command("check solid.png faint.png -a both.txt") == CommandResult {
      exit_code: 1,
      stdout: """
        solid.png: 1 cover, 0 doubtful
          1. at 20 20 50 12, listed on line 2: safe
        faint.png: 1 cover, 1 doubtful
          1. at 20 20 50 12, listed on line 3: DOUBTFUL: gray varies by 1/255
        Not safe to publish: 1 of 2 pages.

        """,
    }
  })
}

test "check doesn't pass a file with bytes after its end" with scenarios {
  with_tool(() => {
    write_file("solid.png", concat([bar_file(0), "the uncropped page"]))
    result = run_command("check solid.png")
    expect result.exit_code == 1 and result.stdout.contains("DOUBTFUL: the file holds extra data")
  })
}

test "check doesn't pass one pixel that's less than opaque, far from any cover" with scenarios {
  with_tool(() => {
    alpha = each(u8(255), 254, 0)
    var file = signature.list()
    add_chunk(edit file, "IHDR", [0, 0, 0, 2, 0, 0, 0, 1, 8, 4, 0, 0, 0])
    add_chunk(edit file, "IDAT", deflate([0, 240, 255, 240, alpha]))
    add_chunk(edit file, "IEND", "")
    write_file("clear.png", file)
    result = run_command("check solid.png clear.png")
    expect result.exit_code == if alpha == 255 { 0 } else { 1 }
    expect result.stdout.contains("DOUBTFUL: some pixels are transparent") == (alpha != 255)
  })
}

test "text in a cHRM chunk doesn't pass, and isn't passed on" with scenarios {
  with_tool(() => {
    plain = bar_file(0)
    write_file("solid.png", with_chunk(plain, "cHRM", "The source is Jane Doe, floor 3."))
    result = run_command("check solid.png")
    expect result.exit_code == 1 and result.stdout.contains("DOUBTFUL: the file holds extra data")
    expect run_command("fix solid.png -o out").exit_code == 0
    expect read_file_bytes("out/pages/solid.png") == plain
  })
}

test "fix writes the same page, whatever was beneath the cover or after the file's end"
    with scenarios {
  with_tool(() => {
    write_file("faint.png", concat([bar_file(each(1, 90, 255), each(20, 68)), "more"]))
    result = run_command("fix solid.png faint.png -a both.txt -o out")
    expect result.exit_code == 0 and result.stdout.contains("Wrote 2 pages")
    expect read_file_bytes("out/pages/solid.png") == bar_file(0)
    expect read_file_bytes("out/pages/faint.png") == inked_file([rect(19, 19, 52, 14)])
  })
}

type Place = Int where 0 <= it < 30
data Listing { is_on_second: Bool, is_kept: Bool, numbers: [Place; 4] }
type Listings = List<Listing> where it.size <= 6

test "each listed area is black on its own page, and nothing far from one is" (listings: Listings)
    with scenarios {
  with_tool(() => {
    names = ["first.png", "second.png"]
    var list = "", hidden: List<List<Rect>> = [[], []]
    for Listing { is_on_second, is_kept, numbers: [x, y, width, height] } in listings {
      verb = if is_kept { "keep" } else { "hide" }
      list.add("{verb} {x} {y} {width + 1} {height + 1} {names[Int(is_on_second)]}\n")
      if not is_kept {
        hidden[Int(is_on_second)].push(rect(x, y, width + 1, height + 1))
      }
    }

    var page = inked_page(100, 60, [])
    for y, edit row in page.planes[0].rows { row.fill(u8(230 + y % 2)) }
    for name in names { write_file(name, png_of(page)) }
    write_file("list.txt", list)
    expect run_command("fix first.png second.png -a list.txt -o out").exit_code == 0
    for at, name in names {
      fixed = saved_page("out/pages/{name}")
      var expected = copy fixed
      near: List<Rect> = if hidden[at].is_empty() {
        []
      } else {
        [bounds_of(hidden[at]).grown(1, page.bounds())]
      }

      for run in without(runs_of([page.bounds()]), near) {
        draw(edit expected.planes[0], run, u8(230 + run.top % 2))
      }

      for area in hidden[at] { draw(edit expected.planes[0], area, 0) }
      expect fixed == expected
    }
  })
}

test "a cover that isn't listed is found, unless it's kept or too thin" with scenarios {
  with_tool(() => {
    expect run_command("check faint.png").stdout.contains("at 20 20 50 12, unlisted: DOUBTFUL")
    expect run_command("check faint.png --thickness 13").stdout.contains("faint.png: no covers")
    expect run_command("check faint.png --thickness 3").exit_code == 2
    write_file("keep.txt", "keep 10 10 80 40 faint.png")
    expect run_command("check faint.png -a keep.txt") == CommandResult {
      stdout: """
        faint.png: no covers
          kept at 10 10 80 40: not searched for covers
        Nothing doubtful was found.

        """,
    }
  })
}

test "fix covers letter tips, and its page then passes the check" with scenarios {
  with_tool(() => {
    write_file("tips.png", inked_file([bar, rect(30, 16, 2, 4)]))
    expect run_command("check tips.png").stdout.contains("DOUBTFUL: ink sticks out of it")
    expect run_command("fix tips.png -o out").exit_code == 0
    expect read_file_bytes("out/pages/tips.png") == inked_file([rect(19, 15, 52, 18)])
    expect run_command("check out/pages/tips.png").exit_code == 0
  })
}

test "fix writes the pages but exits with 1 if ink runs on from a cover" with scenarios {
  with_tool(() => {
    write_file("line.png", inked_file([bar, rect(30, 0, 1, 60)]))
    result = run_command("fix line.png -o out")
    expect result.exit_code == 1 and result.stdout.contains("Ink runs on from 1 cover")
    expect read_file("out/review.html") is some(sheet) and sheet.contains("Look at what")
  })
}

test "a marker over an initial is found and replaced" with scenarios {
  with_tool(() => {
    (marker, stem) = (rect(500, 500, 40, 40), rect(510, 505, 4, 20))
    write_file("page.png", white_file(2550, 3300, [(marker, 25), (stem, 0)]))
    result = run_command("check page.png")
    expect result.exit_code == 1 and result.stdout.contains("at 500 500 40 40, unlisted: DOUBTFUL")
    expect run_command("fix page.png -o out").exit_code == 0
    expect read_file_bytes("out/pages/page.png")
      == white_file(2550, 3300, [(rect(497, 497, 46, 46), 0)])
  })
}

test "a cover on a scrolling screenshot is found and replaced" with scenarios {
  with_tool(() => {
    (box, stem) = (rect(100, 500, 300, 40), rect(150, 510, 4, 20))
    write_file("page.png", white_file(1170, 12_000, [(box, 0), (stem, 8)]))
    result = run_command("check page.png")
    expect result.exit_code == 1 and result.stdout.contains("at 100 500 300 40, unlisted: DOUBTFUL")
    expect run_command("check page.png --thickness 75").stdout.contains("page.png: no covers")
    expect run_command("fix page.png -o out").exit_code == 0
    expect read_file_bytes("out/pages/page.png")
      == white_file(1170, 12_000, [(rect(98, 498, 304, 44), 0)])
  })
}

test "fix names the cover that cuts into the line above, and exits with 1" with scenarios {
  with_tool(() => {
    (cover, tip, letter) = (rect(50, 50, 60, 12), rect(60, 45, 2, 5), rect(90, 34, 2, 13))
    other = rect(130, 75, 40, 12)
    write_file("page.png", white_file(200, 100, [(cover, 0), (tip, 0), (letter, 0), (other, 0)]))
    expect run_command("fix page.png -o out") == CommandResult {
      exit_code: 1,
      stdout: """
        page.png: 2 covers, 1 doubtful
          1. at 50 50 60 12, unlisted: DOUBTFUL: ink sticks out of it; ink touches the final cover, so look at it
          2. at 130 75 40 12, unlisted: safe
        Wrote 1 page with solid covers to out/pages.
        Read out/review.html before you publish them.
        Ink touches 1 final cover. Look there before you publish.

        """,
    }

    expect read_file_bytes("out/pages/page.png")
      == white_file(200, 100, [(rect(49, 44, 62, 19), 0), (letter, 0), (other, 0)])
    sheet = saved_text("out/review.html")
    expect sheet.contains(`<g class="look"><rect x="49" y="44" width="62" height="19"/>`)
    expect sheet.count("Look at what") == 1
  })
}

// Tries each pixel around the cover. On white paper, a tone under 203 is ink.
fn has_ink_beside(fixed: Page, boxes: [Rect], all_boxes: [Rect]) -> Bool {
  around = without(runs_of(boxes.map(box => box.grown(1, fixed.bounds()))), all_boxes)
  around.any(run => fixed.planes[0].rows[run.top][run.left..run.right].any(tone => tone < 203))
}

fn expect_told_where_to_look(page: Page, list: Str, out: Str) {
  write_file("page.png", png_of(page))
  write_file("list.txt", list)
  result = run_command("fix page.png -a list.txt -o {out}")
  fixed = saved_page("{out}/pages/page.png")
  sheet = saved_text("{out}/review.html")
  (notes, outlines) = (sheet.split_text("<li>").list(), sheet.split_text("<g class=").list())
  picture = Picture { page, hints: Hints(), has_extra_data: false }
  covers = examination.examine("page.png", picture, parse_areas(list, ["page.png"]), none).covers
  var exit_code = 0, touched = 0
  for at, cover in covers {
    is_touched = has_ink_beside(fixed, cover.boxes, covers.flat_map(other => other.boxes))
    is_stray = cover.edge == :has_stray_mark
    needs_a_look = is_touched or is_stray or cover.edge == :runs_on
    if needs_a_look { exit_code = 1 }
    if is_touched { touched += 1 }
    expect result.stdout.lines()[1 + at].contains("look at it") == (is_touched or is_stray)
    expect notes[1 + at].contains("Look at") == needs_a_look
    expect outlines[2 + at].starts_with(`"look"`) == needs_a_look
  }

  expect result.exit_code == exit_code
  expect count_after("Ink runs on from ", result) == covers.count(cover => cover.edge == :runs_on)
  expect count_after("Ink touches ", result) == touched
  expect count_after("A mark may be left near ", result)
    == covers.count(cover => cover.edge == :has_stray_mark)
}

// A scenario gets few seeds, so each one draws many pages.
test "fix says to look at just the covers that ink touches as written, runs on from or strays near" (
  seed: u32,
) with scenarios {
  with_tool(() => {
    var rng = random.new(seed)
    for trial in 0..40 {
      (page, list) = crowded_page(edit rng)
      expect_told_where_to_look(page, list, "out{trial}")
    }
  })
}

// The page has a plane of gray, and then one of alpha.
fn file_with_alpha(page: Page) -> List<u8> {
  var stored = List<u8>(), file = signature.list()
  for y, grays in page.planes[0].rows {
    stored.push(0)
    for x, gray in grays { stored.extend([gray, page.planes[1].rows[y][x]]) }
  }

  size = concat([u32(page.width).be_bytes(), u32(page.height).be_bytes()])
  add_chunk(edit file, "IHDR", concat([size, [8, 4, 0, 0, 0]]))
  add_chunk(edit file, "IDAT", deflate(stored))
  add_chunk(edit file, "IEND", "")
  file
}

// Transparent paper of 200 by 100, with a black patch of each given opacity on it.
fn transparent_file(patches: [(Rect, u8)]) -> List<u8> {
  var page = filled_page(200, 100, [(:gray, 0), (:alpha, 0)])
  for (area, alpha) in patches { draw(edit page.planes[1], area, alpha) }
  file_with_alpha(page)
}

test "a word that's too transparent to see is written pure white" with scenarios {
  with_tool(() => {
    (word, erased) = (rect(20, 20, 3, 12), rect(60, 20, 3, 12))
    (alpha, level) = each((u8(3), u8(255)), (12, 255), (13, 242))
    write_file("page.png", transparent_file([(word, 255), (erased, alpha)]))
    expect run_command("fix page.png -o out").exit_code == 0
    expect read_file_bytes("out/pages/page.png")
      == white_file(200, 100, [(word, 0), (erased, level)])
  })
}

// The list, with about half of its `hide` lines made `gray`.
fn partly_gray(list: Str, edit rng: random.Rng) -> Text {
  var mixed = ""
  for line in list.lines() {
    mixed.add(if rng.chance(0.5) { line.replace("hide", "gray") } else { line })
    mixed.add("\n")
  }

  mixed
}

// Each cover's outline and outcome.
fn drawing_on(sheet: Str) -> Text {
  (sheet.cut_text("<svg").1 else panic("it has a page")).cut_text("</svg>").0
}

test "gray changes nothing that check prints, and no outline or exit code" (seed: u32)
    with scenarios {
  with_tool(() => {
    var rng = random.new(seed)
    for trial in 0..15 {
      (page, strokes) = crowded_page(edit rng)
      list = "{strokes}hide {rng.below(90)} {rng.below(70)} 30 {rng.between(1, 10)} page.png\n"
      write_file("page.png", png_of(page))
      write_file("hide.txt", list)
      write_file("gray.txt", partly_gray(list, edit rng))
      expect run_command("check page.png -a gray.txt") == run_command("check page.png -a hide.txt")
      expect run_command("fix page.png -a gray.txt -o gray{trial}").exit_code
        == run_command("fix page.png -a hide.txt -o hide{trial}").exit_code
      expect drawing_on(saved_text("gray{trial}/review.html"))
        == drawing_on(saved_text("hide{trial}/review.html"))
    }
  })
}

test "a solid black bar that's listed as gray is safe, and is painted gray" with scenarios {
  with_tool(() => {
    (mine, theirs) = (rect(40, 40, 120, 20), rect(40, 120, 120, 20))
    write_file("memo.png", white_file(400, 200, [(mine, 0), (theirs, 0)]))
    write_file("list.txt", "gray 40 40 120 20 memo.png\n")
    passed = CommandResult {
      stdout: """
        memo.png: 2 covers, 0 doubtful
          1. at 40 40 120 20, listed on line 1: safe
          2. at 40 120 120 20, unlisted: safe
        Nothing doubtful was found.

        """,
    }

    expect run_command("check memo.png -a list.txt") == passed
    expect run_command("fix memo.png -a list.txt -o out") == CommandResult {
      stdout: """
        memo.png: 2 covers, 0 doubtful
          1. at 40 40 120 20, listed on line 1: safe; painted gray
          2. at 40 120 120 20, unlisted: safe
        Wrote 1 page with solid covers to out/pages.
        Read out/review.html before you publish them.

        """,
    }

    expect saved("out/pages/memo.png") == white_file(400, 200, [(mine, 96), (theirs, 0)])
    expect painted_gray_on(saved_text("out/review.html")) == [true, false]
    expect run_command("check out/pages/memo.png -a list.txt") == passed
    expect run_command("check out/pages/memo.png").exit_code == 0
  })
}

// For each cover, whether the sheet says that it's gray.
fn painted_gray_on(sheet: Str) -> List<Bool> {
  sheet.split_text("<li>").list()[1..].map(note => note.contains("painted gray"))
}

test "fix says which gray cover it had to paint black, and doesn't call it gray" with scenarios {
  with_tool(() => {
    (mine, theirs, apart) = (rect(20, 20, 50, 12), rect(60, 20, 50, 12), rect(20, 60, 50, 12))
    write_file("memo.png", white_file(200, 100, []))
    write_file(
      "list.txt",
      """
        gray {report.position(mine)} memo.png
        hide {report.position(theirs)} memo.png
        gray {report.position(apart)} memo.png
        """,
    )
    expect run_command("fix memo.png -a list.txt -o out") == CommandResult {
      stdout: """
        memo.png: 3 covers, 0 doubtful
          1. at 20 20 90 12, listed on line 1: safe; painted black, since it overlaps a black cover
          2. at 60 20 50 12, listed on line 2: safe
          3. at 20 60 50 12, listed on line 3: safe; painted gray
        Wrote 1 page with solid covers to out/pages.
        Read out/review.html before you publish them.

        """,
    }

    expect saved("out/pages/memo.png")
      == white_file(200, 100, [(mine, 0), (theirs, 0), (apart, 96)])
    expect painted_gray_on(saved_text("out/review.html")) == [false, false, true]
    expect saved_text("out/review.html").contains("painted black, since it overlaps a black cover")
    expect run_command("check out/pages/memo.png").exit_code == 0
  })
}

test "a gray area on a JPEG is painted gray" with scenarios {
  with_tool(() => {
    write_file("scan.jpg", gray_jpeg(100, 60, [(rect(16, 16, 48, 16), 0)]))
    write_file("list.txt", "gray 16 16 48 16 scan.jpg")
    result = run_command("fix scan.jpg -a list.txt -o out")
    expect result.exit_code == 0 and result.stdout.contains("stored as JPEG; painted gray\n")
    expect saved("out/pages/scan.png") == white_file(100, 60, [(rect(16, 16, 48, 16), 96)])
  })
}

test "fix names a letter that was erased from off-white paper, unless it's hidden or kept"
    with scenarios {
  with_tool(() => {
    letter = rect(420, 300, 4, 30)
    var page = filled_page(500, 400, [(:gray, 250), (:alpha, 255)])
    draw(edit page.planes[1], letter, 0)
    write_file("page.png", file_with_alpha(page))
    list = each("", "hide 410 290 30 50 page.png", "keep 410 290 30 50 page.png")
    write_file("list.txt", list)
    result = run_command(fix_at_300_dpi)
    expect result.exit_code == if list == "" { 1 } else { 0 }
    for said in [result.stdout, saved_text("out/review.html")] {
      expect said.contains("erased pixels") == (list == "")
      expect said.contains("420 300 4 30") == (list == "")
    }

    outline = `<rect x="420" y="300" width="4" height="30"/>`
    expect saved_text("out/review.html").contains(outline) == (list == "")
    expect not run_command("check page.png -a list.txt").stdout.contains("erased")
    if not list.starts_with("hide") {
      expect saved("out/pages/page.png")
        == white_file(500, 400, [(page.bounds(), 250), (letter, 255)])
    }
  })
}

// The rectangle around the pixels that are more than half transparent, not kept, and not painted
// black.
fn erased_but_showing(alphas: Plane, kept: [Rect], fixed: Page) -> Rect? {
  var pixels = List<Rect>()
  for y, row in alphas.rows {
    for x, alpha in row {
      pixel = rect(x, y, 1, 1)
      is_kept = kept.any(area => area.contains(pixel))
      if alpha <= 127 and not is_kept and fixed.planes[0].rows[y][x] != 0 { pixels.push(pixel) }
    }
  }

  if pixels.is_empty() { none } else { bounds_of(pixels) }
}

test "on opaque paper, fix names whatever was erased and is neither covered nor kept" (seed: u32)
    with scenarios {
  with_tool(() => {
    var rng = random.new(seed)
    for trial in 0..40 {
      is_opaque = rng.chance(0.8)
      var page = filled_page(60, 40, [(:gray, 250), (:alpha, if is_opaque { 255 } else { 0 })])
      for _ in 0..rng.below(4) {
        alpha = rng.choice([u8(0), 13, 127, 128]) else panic("not empty")
        draw(edit page.planes[1], any_rect(edit rng, page.bounds(), 14, 14), alpha)
      }

      kept = List.filled_by(rng.below(3), _ => any_rect(edit rng, page.bounds(), 60, 60))
      lines = kept.map(area => "keep {report.position(area)} page.png\n")
      hidden = "hide {report.position(any_rect(edit rng, page.bounds(), 25, 25))} page.png"
      write_file("list.txt", lines.join("") + hidden)
      write_file("page.png", file_with_alpha(page))
      result = run_command("fix page.png -a list.txt -o out{trial}")
      fixed = saved_page("out{trial}/pages/page.png")
      sheet = saved_text("out{trial}/review.html")
      if is_opaque and erased_but_showing(page.planes[1], kept, fixed) is some(area) {
        words = "erased pixels within {report.position(area)}"
        expect result.exit_code == 1 and result.stdout.contains(words) and sheet.contains(words)
        expect count_after("There are erased pixels on ", result) == 1
      } else {
        expect not result.stdout.contains("erased") and not sheet.contains("erased")
        expect result.exit_code == if sheet.contains("Look at what") { 1 } else { 0 }
      }
    }
  })
}

test "the agency's cut stays black if a gray area's cover takes it in" with scenarios {
  with_tool(() => {
    (strip, block) = (rect(400, 300, 1500, 50), rect(400, 300, 1600, 600))
    (theirs, mine, tone) = each(
      (strip, rect(1900, 300, 300, 50), 0),
      (strip, rect(1902, 300, 300, 50), 0),
      (strip, rect(421, 300, 1479, 50), 0),
      (strip, rect(420, 300, 1480, 50), 96),
      (block, rect(1000, 560, 200, 45), 0),
    )
    opening = rect(600, 500, 1200, 165)
    (result, fixed) =
      fixed_at_300_dpi([(theirs, 0), (opening, 255)], "gray {report.position(mine)}")
    expect result.exit_code == 0 and has_tone(fixed, theirs, tone) and has_tone(fixed, mine, tone)
    for said in [result.stdout, saved_text("out/review.html")] {
      expect said.contains("painted black") == (tone == 0)
      expect said.contains("painted gray") == (tone == 96)
    }
  })
}

test "the underscores of a hidden name are covered" with scenarios {
  with_tool(() => {
    inks = [rect(400, 260, 340, 44), rect(430, 310, 25, 2), rect(570, 310, 25, 2)]
    (result, fixed) = fixed_at_300_dpi(in_black(inks), "")
    expect run_command(check_at_300_dpi).exit_code == 1
    expect result.exit_code == 0 and has_tone(fixed, bounds_of(inks), 0)
  })
}

test "fix says to look at an accent that could be a comma of the line above" with scenarios {
  with_tool(() => {
    inks = [rect(400, 300, 200, 40), rect(420, 290, 8, 6), rect(412, 258, 4, 35)]
    (result, _) = fixed_at_300_dpi(in_black(inks), "hide 400 300 200 40")
    expect run_command(check_at_300_dpi).exit_code == 1
    expect result.exit_code == 1 and result.stdout.lines()[1].ends_with("so look at it")
    expect count_after("A mark may be left near ", result) == 1
    expect saved_text("out/review.html").contains("Look at what")
  })
}

fn part_of(page: Page, area: Rect) -> List<List<u8>> {
  page.planes[0].rows[area.top..area.bottom].map(row => row[area.left..area.right].list())
}

test "a word that's kept in an opening or a notch of a scanned block stays" with scenarios {
  with_tool(() => {
    (block, gap, letter, kept, inside) = each(
      (
        rect(400, 300, 1200, 180),
        rect(900, 360, 160, 60),
        rect(950, 378, 4, 24),
        "keep 890 350 180 80",
        rect(903, 363, 154, 54),
      ),
      (
        rect(400, 300, 1200, 120),
        rect(900, 300, 90, 60),
        rect(940, 318, 4, 24),
        "keep 890 290 110 80",
        rect(903, 300, 84, 57),
      ),
    )
    list = each(kept, "")
    speck = rect(500, block.bottom - 25, 1, 1)
    (result, fixed) = fixed_at_300_dpi([(block, 0), (speck, 3), (gap, 255), (letter, 0)], list)
    expect result.exit_code == 0
    if list == "" {
      expect has_tone(fixed, block, 0)
    } else {
      expect part_of(fixed, inside) == part_of(saved_page("page.png"), inside)
      expect without(runs_of([block]), [inside]).all(run => has_tone(fixed, run, 0))
    }
  })
}

test "fix names the cover that's widened into a kept opening, and exits with 1" with scenarios {
  with_tool(() => {
    (block, opening, tip) =
      (rect(400, 300, 1200, 180), rect(900, 360, 160, 60), rect(950, 360, 4, 8))
    (result, fixed) =
      fixed_at_300_dpi([(block, 0), (opening, 255), (tip, 0)], "keep 890 350 180 80")
    expect result.exit_code == 1 and result.stdout.contains("kept opening, so look at it")
    expect count_after("A kept opening is cut into by ", result) == 1
    expect saved_text("out/review.html").contains("widened into a kept opening. Look at")
    expect has_tone(fixed, tip, 0) and has_tone(fixed, rect(903, 371, 154, 46), 255)
    expect not run_command(check_at_300_dpi).stdout.contains("look")
  })
}
