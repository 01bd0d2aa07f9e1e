// These tests run the real main on a simulated machine.
import random
import server/scenarios {
  CommandResult, check_all_or_nothing, check_concurrent, read_file, read_file_bytes, run_command,
  write_file,
}
import ./drawing { any_rect, draw, filled_page, in_black, inked_page, patched_page }
import ./geometry { Rect, bounds_of, rect }
import ./jpeg/making { gray_jpeg, jfif, orientation_note, segment }
import ./page { Page, Plane }
import ./png/chunks { add_chunk, signature, split }
import ./png/hints { Hints }
import ./png/reading { read_png }
import ./png/writing { write_png }
import ./runs { runs_of, without }
import ./zlib/deflate { deflate }

const bar = rect(20, 20, 50, 12)

fn png_of(page: Page) -> List<u8> { write_png(page, Hints()) }

fn inked_file(inks: [Rect]) -> List<u8> { png_of(inked_page(100, 60, inks)) }

fn white_file(width: Int, height: Int, patches: [(Rect, u8)]) -> List<u8> {
  png_of(patched_page(patches, width, height, paper: 255))
}

// The black bar, with a stroke of the given level inside it, at `x`.
fn bar_file(level: u8, x: Int = 30) -> List<u8> {
  png_of(patched_page([(bar, 0), (rect(x, 22, 2, 8), level)], 100, 60, paper: 235))
}

fn saved(path: Str) -> List<u8> { read_file_bytes(path) else panic("it was written") }
fn saved_text(path: Str) -> Text { read_file(path) else panic("it was written") }
fn saved_page(path: Str) -> Page { read_png(saved(path)).page }

fn with_tool(scene: fn()) {
  scenarios.run(main, autostart: false, () => {
    write_file("solid.png", bar_file(0))
    write_file("faint.png", bar_file(1))
    write_file("solid.txt", "hide 20 20 50 12 solid.png\n")
    write_file("both.txt", "# Jane Doe\nhide 20 20 50 12 solid.png\nhide 20 20 50 12 faint.png\n")
    scene()
  })
}

fn refusal(message: Str) -> CommandResult {
  CommandResult { exit_code: 2, stderr: "blackout: {message}\n" }
}

test "check passes a solid cover, and not one that's a single level off" with scenarios {
  with_tool(() => {
    expect run_command("check solid.png -a solid.txt") == CommandResult {
      stdout: """
        solid.png: 1 cover, 0 doubtful
          1. at 20 20 50 12, listed on line 1: safe
        Nothing doubtful was found.

        """,
    }

    expect run_command("check solid.png faint.png -a both.txt") == CommandResult {
      exit_code: 1,
      stdout: """
        solid.png: 1 cover, 0 doubtful
          1. at 20 20 50 12, listed on line 2: safe
        faint.png: 1 cover, 1 doubtful
          1. at 20 20 50 12, listed on line 3: DOUBTFUL: gray varies by 1/255
        Not safe to publish: 1 of 2 pages.

        """,
    }
  })
}

test "check doesn't pass a file with bytes after its end" with scenarios {
  with_tool(() => {
    write_file("solid.png", concat([bar_file(0), "the uncropped page"]))
    result = run_command("check solid.png")
    expect result.exit_code == 1 and result.stdout.contains("DOUBTFUL: the file holds extra data")
  })
}

test "check doesn't pass one pixel that's less than opaque, far from any cover" with scenarios {
  with_tool(() => {
    alpha = each(u8(255), 254, 0)
    var file = signature.list()
    add_chunk(edit file, "IHDR", [0, 0, 0, 2, 0, 0, 0, 1, 8, 4, 0, 0, 0])
    add_chunk(edit file, "IDAT", deflate([0, 240, 255, 240, alpha]))
    add_chunk(edit file, "IEND", "")
    write_file("clear.png", file)
    result = run_command("check solid.png clear.png")
    expect result.exit_code == if alpha == 255 { 0 } else { 1 }
    expect result.stdout.contains("DOUBTFUL: some pixels are transparent") == (alpha != 255)
  })
}

fn with_chunk(plain: [u8], name: Str, body: [u8]) -> List<u8> {
  header_end = 33
  var file = plain[..header_end].list()
  add_chunk(edit file, name, body)
  concat([file, plain[header_end..]])
}

test "text in a cHRM chunk doesn't pass, and isn't passed on" with scenarios {
  with_tool(() => {
    plain = bar_file(0)
    write_file("solid.png", with_chunk(plain, "cHRM", "The source is Jane Doe, floor 3."))
    result = run_command("check solid.png")
    expect result.exit_code == 1 and result.stdout.contains("DOUBTFUL: the file holds extra data")
    expect run_command("fix solid.png -o out").exit_code == 0
    expect read_file_bytes("out/pages/solid.png") == plain
  })
}

test "mistakes in the input are refused" with scenarios {
  with_tool(() => {
    write_file("wide.txt", "hide 20 20 81 12 solid.png")
    expect run_command("check solid.png -a wide.txt")
      == refusal("line 1 of the areas: the area doesn't fit on its page")
    expect run_command("check solid.png -a both.txt")
      == refusal("line 3 of the areas: its page isn't one of those that were given")
    expect run_command("check solid.png ./solid.png") == refusal("two pages are named solid.png")
    expect run_command("check both.txt")
      == refusal("both.txt: it isn't a PNG or JPEG file, so convert it to one first")
    expect run_command("check x.png") == refusal("\"x.png\": no such file or folder")
    expect run_command("check").exit_code == 2
  })
}

test "a file that's empty, or only speaks of animation, is refused by name" with scenarios {
  with_tool(() => {
    write_file("scan.png", "These words only say that they are animated: acTL\n")
    write_file("empty.png", "")
    write_file("areas.txt", "hide 100 500 300 40 other.png\n")
    expect run_command("check scan.png")
      == refusal("scan.png: it isn't a PNG or JPEG file, so convert it to one first")
    expect run_command("fix empty.png --out fixed")
      == refusal("empty.png: it isn't a PNG or JPEG file, so convert it to one first")

    // The options and the list of areas are checked before any page is read.
    thin = run_command("check empty.png --thickness 3")
    expect thin.exit_code == 2 and thin.stdout == "" and thin.stderr.contains("thickness")
    expect run_command("fix empty.png --areas areas.txt --out fixed")
      == refusal("line 1 of the areas: its page isn't one of those that were given")
    expect read_file("fixed/review.html") is none
  })
}

test "fix writes the same page, whatever was beneath the cover or after the file's end"
    with scenarios {
  with_tool(() => {
    write_file("faint.png", concat([bar_file(each(1, 90, 255), each(20, 68)), "more"]))
    result = run_command("fix solid.png faint.png -a both.txt -o out")
    expect result.exit_code == 0 and result.stdout.contains("Wrote 2 pages")
    expect read_file_bytes("out/pages/solid.png") == bar_file(0)
    expect read_file_bytes("out/pages/faint.png") == inked_file([rect(19, 19, 52, 14)])
  })
}

test "a second list of areas is refused, and doesn't replace the first" with scenarios {
  with_tool(() => {
    write_file("none.txt", "")
    result = run_command("fix solid.png -a solid.txt --areas none.txt -o out")
    expect result.exit_code == 2 and result.stderr.contains("was given twice")
    expect read_file_bytes("out/pages/solid.png") is none
  })
}

test "an area is refused on a photo that viewers show upside down" with scenarios {
  with_tool(() => {
    upside_down = concat(["MM", [0, 42, 0, 0, 0, 8, 0, 1], [1, 18, 0, 3, 0, 0, 0, 1, 0, 3, 0, 0]])
    write_file("photo.png", with_chunk(inked_file([rect(85, 45, 3, 9)]), "eXIf", upside_down))
    write_file("list.txt", "hide 10 5 8 12 photo.png")
    expect run_command("fix photo.png -a list.txt -o out") == refusal(
      "line 1 of the areas: only some viewers turn its page as its EXIF data asks, so save the page upright first"
    )
    expect read_file_bytes("out/pages/photo.png") is none
  })
}

type Orientation = Int where 1 <= it <= 8

fn exif_number(number: Int, size: Int, is_big_endian: Bool) -> List<u8> {
  bytes = u32(number).le_bytes().first_items(size).list()
  if is_big_endian { bytes.reversed() } else { bytes }
}

// The tags before and after the orientation's hold `other`. Each number is `size` bytes long.
fn exif(orientation: Orientation, other: Orientation, size: Int, is_big_endian: Bool) -> List<u8> {
  var fields: List<(Int, Int)> = [(42, 2), (12, 4), (0, 4), (3, 2)]
  for (tag, number) in [(0x106, other), (0x112, orientation), (0x128, other)] {
    fields.append([(tag, 2), (if size == 2 { 3 } else { 4 }, 2), (1, 4), (number, size)])
    fields.push((0, 4 - size))
  }

  numbers = fields.flat_map(((number, length)) => exif_number(number, length, is_big_endian))
  concat([if is_big_endian { "MM" } else { "II" }, numbers, [0, 0, 0, 0]])
}

// Where a viewer that follows EXIF shows a part of a page of 100 by 60 pixels.
fn as_shown(stored: Rect, orientation: Orientation) -> Rect {
  x = if orientation is 2 | 3 | 7 | 8 { 100 - stored.right } else { stored.left }
  y = if orientation is 3 | 4 | 6 | 7 { 60 - stored.bottom } else { stored.top }
  (width, height) = (stored.width(), stored.height())
  if orientation >= 5 { rect(y, x, height, width) } else { rect(x, y, width, height) }
}

test "a name that's listed where any viewer shows it is covered, or nothing is written" (
  orientation: Orientation,
  other: Orientation,
  is_big_endian: Bool,
  is_long: Bool,
  has_prefix: Bool,
) with scenarios {
  with_tool(() => {
    name = rect(44, 8, 3, 9)
    page = patched_page([(name, 90)], 100, 60, paper: 235)
    tags = exif(orientation, other, if is_long { 4 } else { 2 }, is_big_endian)
    body = concat([if has_prefix { "Exif\0\0" } else { "" }, tags])
    write_file("photo.png", with_chunk(png_of(page), "eXIf", body))
    for at, measured in [name, as_shown(name, orientation)] {
      write_file("list.txt", "hide {report.position(measured)} photo.png")
      result = run_command("fix photo.png -a list.txt -o out{at}")
      match read_file_bytes("out{at}/pages/photo.png") {
        some(file) => expect file == inked_file([name]) and result.exit_code == 0
        none => expect orientation != 1 and result.exit_code == 2
      }
    }

    // With no area to misplace, it can always be fixed.
    expect run_command("fix photo.png -o unlisted").exit_code == 0
  })
}

type Place = Int where 0 <= it < 30
data Listing { is_on_second: Bool, is_kept: Bool, numbers: [Place; 4] }
type Listings = List<Listing> where it.size <= 6

test "each listed area is black on its own page, and nothing far from one is" (listings: Listings)
    with scenarios {
  with_tool(() => {
    names = ["first.png", "second.png"]
    var list = "", hidden: List<List<Rect>> = [[], []]
    for Listing { is_on_second, is_kept, numbers: [x, y, width, height] } in listings {
      verb = if is_kept { "keep" } else { "hide" }
      list.add("{verb} {x} {y} {width + 1} {height + 1} {names[Int(is_on_second)]}\n")
      if not is_kept {
        hidden[Int(is_on_second)].push(rect(x, y, width + 1, height + 1))
      }
    }

    var page = inked_page(100, 60, [])
    for y, edit row in page.planes[0].rows { row.fill(u8(230 + y % 2)) }
    for name in names { write_file(name, png_of(page)) }
    write_file("list.txt", list)
    expect run_command("fix first.png second.png -a list.txt -o out").exit_code == 0
    for at, name in names {
      fixed = saved_page("out/pages/{name}")
      var expected = copy fixed
      near: List<Rect> = if hidden[at].is_empty() {
        []
      } else {
        [bounds_of(hidden[at]).grown(1, page.bounds())]
      }

      for run in without(runs_of([page.bounds()]), near) {
        draw(edit expected.planes[0], run, u8(230 + run.top % 2))
      }

      for area in hidden[at] { draw(edit expected.planes[0], area, 0) }
      expect fixed == expected
    }
  })
}

test "fix writes nothing if one page fails" with scenarios {
  with_tool(() => {
    expect run_command("fix solid.png both.txt -o out").exit_code == 2
    expect read_file_bytes("out/pages/solid.png") is none
  })
}

test "fix never writes over a page" with scenarios {
  with_tool(() => {
    _ = run_command("fix faint.png -o out")
    write_file("out/pages/faint.png", bar_file(9))
    expect run_command("fix out/pages/faint.png -o out")
      == refusal("can't write out: it already exists")
    expect run_command("fix faint.png -o faint.png").exit_code == 2
    expect read_file_bytes("out/pages/faint.png") == bar_file(9)
    expect read_file_bytes("faint.png") == bar_file(1)
  })
}

test "whatever fails, there's a whole set of pages or none" with scenarios {
  with_tool(() => check_all_or_nothing("fix solid.png faint.png -a both.txt -o out"))
}

test "two runs at once don't mix their pages" with scenarios {
  with_tool(() => check_concurrent("fix solid.png -o out", "fix faint.png -o out", busy: ["busy"]))
}

test "the review sheet is the same whatever was hidden, and doesn't quote the list" with scenarios {
  with_tool(() => {
    _ = run_command("fix solid.png faint.png -a both.txt -o first")
    write_file("faint.png", bar_file(each(2, 120), each(24, 60)))
    _ = run_command("fix solid.png faint.png -a both.txt -o second")
    sheet = saved_text("first/review.html")
    expect read_file("second/review.html") == sheet
    expect sheet.contains("Already solid.") and sheet.contains("Replaced: gray varies.")
    expect not sheet.contains("Jane")
  })
}

test "a page's name can't add markup to the sheet, or break its link" with scenarios {
  with_tool(() => {
    write_file("<b>#1.png", bar_file(0))
    expect run_command("fix <b>#1.png -o out").exit_code == 0
    sheet = saved_text("out/review.html")
    expect sheet.contains("<h2>&lt;b&gt;#1.png") and sheet.contains("pages/%3Cb%3E%231.png")
  })
}

test "a cover that isn't listed is found, unless it's kept or too thin" with scenarios {
  with_tool(() => {
    expect run_command("check faint.png").stdout.contains("at 20 20 50 12, unlisted: DOUBTFUL")
    expect run_command("check faint.png --thickness 13").stdout.contains("faint.png: no covers")
    expect run_command("check faint.png --thickness 3").exit_code == 2
    write_file("keep.txt", "keep 10 10 80 40 faint.png")
    expect run_command("check faint.png -a keep.txt") == CommandResult {
      stdout: """
        faint.png: no covers
          kept at 10 10 80 40: not searched for covers
        Nothing doubtful was found.

        """,
    }
  })
}

test "fix covers letter tips, and its page then passes the check" with scenarios {
  with_tool(() => {
    write_file("tips.png", inked_file([bar, rect(30, 16, 2, 4)]))
    expect run_command("check tips.png").stdout.contains("DOUBTFUL: ink sticks out of it")
    expect run_command("fix tips.png -o out").exit_code == 0
    expect read_file_bytes("out/pages/tips.png") == inked_file([rect(19, 15, 52, 18)])
    expect run_command("check out/pages/tips.png").exit_code == 0
  })
}

test "fix writes the pages but exits with 1 if ink runs on from a cover" with scenarios {
  with_tool(() => {
    write_file("line.png", inked_file([bar, rect(30, 0, 1, 60)]))
    result = run_command("fix line.png -o out")
    expect result.exit_code == 1 and result.stdout.contains("Ink runs on from 1 cover")
    expect read_file("out/review.html") is some(sheet) and sheet.contains("Look at what")
  })
}

test "a marker over an initial is found and replaced" with scenarios {
  with_tool(() => {
    (marker, stem) = (rect(500, 500, 40, 40), rect(510, 505, 4, 20))
    write_file("page.png", white_file(2550, 3300, [(marker, 25), (stem, 0)]))
    result = run_command("check page.png")
    expect result.exit_code == 1 and result.stdout.contains("at 500 500 40 40, unlisted: DOUBTFUL")
    expect run_command("fix page.png -o out").exit_code == 0
    expect read_file_bytes("out/pages/page.png")
      == white_file(2550, 3300, [(rect(497, 497, 46, 46), 0)])
  })
}

test "a cover on a scrolling screenshot is found and replaced" with scenarios {
  with_tool(() => {
    (box, stem) = (rect(100, 500, 300, 40), rect(150, 510, 4, 20))
    write_file("page.png", white_file(1170, 12_000, [(box, 0), (stem, 8)]))
    result = run_command("check page.png")
    expect result.exit_code == 1 and result.stdout.contains("at 100 500 300 40, unlisted: DOUBTFUL")
    expect run_command("check page.png --thickness 75").stdout.contains("page.png: no covers")
    expect run_command("fix page.png -o out").exit_code == 0
    expect read_file_bytes("out/pages/page.png")
      == white_file(1170, 12_000, [(rect(98, 498, 304, 44), 0)])
  })
}

test "fix names the cover that cuts into the line above, and exits with 1" with scenarios {
  with_tool(() => {
    (cover, tip, letter) = (rect(50, 50, 60, 12), rect(60, 45, 2, 5), rect(90, 34, 2, 13))
    other = rect(130, 75, 40, 12)
    write_file("page.png", white_file(200, 100, [(cover, 0), (tip, 0), (letter, 0), (other, 0)]))
    expect run_command("fix page.png -o out") == CommandResult {
      exit_code: 1,
      stdout: """
        page.png: 2 covers, 1 doubtful
          1. at 50 50 60 12, unlisted: DOUBTFUL: ink sticks out of it; ink touches the final cover, so look at it
          2. at 130 75 40 12, unlisted: safe
        Wrote 1 page with solid covers to out/pages.
        Read out/review.html before you publish them.
        Ink touches 1 final cover. Look there before you publish.

        """,
    }

    expect read_file_bytes("out/pages/page.png")
      == white_file(200, 100, [(rect(49, 44, 62, 19), 0), (letter, 0), (other, 0)])
    sheet = saved_text("out/review.html")
    expect sheet.contains(`<g class="look"><rect x="49" y="44" width="62" height="19"/>`)
    expect sheet.count("Look at what") == 1
  })
}

// Bars that are solid or not, some of them listed, among thin marks of any tone.
fn crowded_page(edit rng: random.Rng) -> (Page, Text) {
  var page = filled_page(120, 80, [(:gray, 255)]), list = ""
  for _ in 0..rng.between(1, 3) {
    stroke = rect(rng.below(81), rng.below(69), rng.between(10, 40), rng.between(6, 12))
    draw(edit page.planes[0], stroke, 0)
    page.planes[0].rows[stroke.top][stroke.left] = u8(rng.below(2))
    if rng.chance(0.3) { list.add("hide {report.position(stroke)} page.png\n") }
  }

  for _ in 0..rng.below(20) {
    mark = rect(rng.below(119), rng.below(71), rng.between(1, 2), rng.between(1, 10))
    draw(edit page.planes[0], mark, rng.choice([u8(0), 120, 202, 203]) else panic("not empty"))
  }

  (page, list)
}

// Tries each pixel around the cover. On white paper, a tone under 203 is ink.
fn has_ink_beside(fixed: Page, boxes: [Rect], all_boxes: [Rect]) -> Bool {
  around = without(runs_of(boxes.map(box => box.grown(1, fixed.bounds()))), all_boxes)
  around.any(run => fixed.planes[0].rows[run.top][run.left..run.right].any(tone => tone < 203))
}

fn last_line(result: CommandResult) -> Text { result.stdout.lines().last() else panic("it prints") }

// The number that the last line gives for a reason, or 0 if it doesn't give that reason.
fn count_after(reason: Str, result: CommandResult) -> Int {
  line = last_line(result)
  rest = line.cut_text(reason).1 else return 0
  rest.cut(' ').0.to_int() else panic("a number follows")
}

fn expect_told_where_to_look(page: Page, list: Str, out: Str) {
  write_file("page.png", png_of(page))
  write_file("list.txt", list)
  result = run_command("fix page.png -a list.txt -o {out}")
  fixed = saved_page("{out}/pages/page.png")
  sheet = saved_text("{out}/review.html")
  (notes, outlines) = (sheet.split_text("<li>").list(), sheet.split_text("<g class=").list())
  picture = Picture { page, hints: Hints(), has_extra_data: false }
  covers = examination.examine("page.png", picture, parse_areas(list, ["page.png"]), none).covers
  var exit_code = 0, touched = 0
  for at, cover in covers {
    is_touched = has_ink_beside(fixed, cover.boxes, covers.flat_map(other => other.boxes))
    is_stray = cover.edge == :has_stray_mark
    needs_a_look = is_touched or is_stray or cover.edge == :runs_on
    if needs_a_look { exit_code = 1 }
    if is_touched { touched += 1 }
    expect result.stdout.lines()[1 + at].contains("look at it") == (is_touched or is_stray)
    expect notes[1 + at].contains("Look at") == needs_a_look
    expect outlines[2 + at].starts_with(`"look"`) == needs_a_look
  }

  expect result.exit_code == exit_code
  expect count_after("Ink runs on from ", result) == covers.count(cover => cover.edge == :runs_on)
  expect count_after("Ink touches ", result) == touched
  expect count_after("A mark may be left near ", result)
    == covers.count(cover => cover.edge == :has_stray_mark)
}

// A scenario gets few seeds, so each one draws many pages.
test "fix says to look at just the covers that ink touches as written, runs on from or strays near" (
  seed: u32,
) with scenarios {
  with_tool(() => {
    var rng = random.new(seed)
    for trial in 0..40 {
      (page, list) = crowded_page(edit rng)
      expect_told_where_to_look(page, list, "out{trial}")
    }
  })
}

// The page has a plane of gray, and then one of alpha.
fn file_with_alpha(page: Page) -> List<u8> {
  var stored = List<u8>(), file = signature.list()
  for y, grays in page.planes[0].rows {
    stored.push(0)
    for x, gray in grays { stored.extend([gray, page.planes[1].rows[y][x]]) }
  }

  size = concat([u32(page.width).be_bytes(), u32(page.height).be_bytes()])
  add_chunk(edit file, "IHDR", concat([size, [8, 4, 0, 0, 0]]))
  add_chunk(edit file, "IDAT", deflate(stored))
  add_chunk(edit file, "IEND", "")
  file
}

// Transparent paper of 200 by 100, with a black patch of each given opacity on it.
fn transparent_file(patches: [(Rect, u8)]) -> List<u8> {
  var page = filled_page(200, 100, [(:gray, 0), (:alpha, 0)])
  for (area, alpha) in patches { draw(edit page.planes[1], area, alpha) }
  file_with_alpha(page)
}

test "a word that's too transparent to see is written pure white" with scenarios {
  with_tool(() => {
    (word, erased) = (rect(20, 20, 3, 12), rect(60, 20, 3, 12))
    (alpha, level) = each((u8(3), u8(255)), (12, 255), (13, 242))
    write_file("page.png", transparent_file([(word, 255), (erased, alpha)]))
    expect run_command("fix page.png -o out").exit_code == 0
    expect read_file_bytes("out/pages/page.png")
      == white_file(200, 100, [(word, 0), (erased, level)])
  })
}

// Its only frame has a box over a word, and its separate still image has the word bare.
fn animated_file() -> List<u8> {
  still = with_chunk(inked_file([rect(30, 22, 2, 8)]), "acTL", [0, 0, 0, 1, 0, 0, 0, 0])
  frame = split(inked_file([bar])).0[1].body.list()
  var file = still[..still.size - 12].list()
  size_and_place = [u32(0), 100, 60, 0, 0].list().flat_map(number => number.be_bytes().list())
  add_chunk(edit file, "fcTL", concat([size_and_place, [0, 1, 0, 1, 0, 0]]))
  add_chunk(edit file, "fdAT", concat([[0, 0, 0, 1], frame]))
  add_chunk(edit file, "IEND", "")
  file
}

test "an animation is refused, and nothing is written" with scenarios {
  with_tool(() => {
    write_file("movie.png", animated_file())
    expect run_command(each("check solid.png movie.png", "fix solid.png movie.png -o out"))
      == refusal("movie.png: the PNG file is animated, so save the frame that you want by itself")
    expect read_file_bytes("out/pages/solid.png") is none and read_file("out/review.html") is none
  })
}

const pdf_file =
  "%PDF-1.4\n1 0 obj\n<< /Type /Catalog >>\nendobj\ntrailer\n<< /Root 1 0 R >>\n%%EOF\n"

test "a PDF is refused whatever its name, with the advice to export its pages" with scenarios {
  with_tool(() => {
    name = each("report.pdf", "scan.jpg", "scan.png")
    write_file(name, concat([each("", "\r\n"), pdf_file]))
    expect run_command(each("check {name}", "fix {name} --out fixed"))
      == refusal("{name}: it's a PDF, so export its pages as images first")
    expect read_file("fixed/review.html") is none
  })
}

test "a page that only speaks of a PDF is read" with scenarios {
  with_tool(() => {
    write_file("page.pdf", with_chunk(bar_file(0), "tEXt", pdf_file))
    expect run_command("fix page.pdf -o out").exit_code == 0
    expect read_file_bytes("out/pages/page.pdf") == bar_file(0)
  })
}

const jpeg_fault =
  "DOUBTFUL: the page is stored as JPEG, which can hold detail that decoding doesn't show"

test "a blank JPEG doesn't pass, but the PNG that it's written as does" with scenarios {
  with_tool(() => {
    write_file("blank.jpeg", gray_jpeg(100, 60, [], jfif()))
    expect run_command("check blank.jpeg") == CommandResult {
      exit_code: 1,
      stdout: "blank.jpeg: no covers\n  {jpeg_fault}\nNot safe to publish: 1 of 1 page.\n",
    }

    result = run_command("fix blank.jpeg -o out")
    expect result.exit_code == 0 and result.stdout.contains(jpeg_fault)
    expect read_file_bytes("out/pages/blank.png") == white_file(100, 60, [])
    expect run_command("check out/pages/blank.png").exit_code == 0
    sheet = saved_text("out/review.html")
    expect sheet.contains("<h2>blank.jpeg") and sheet.contains(`src="pages/blank.png"`)
    expect sheet.contains("stored as JPEG")
  })
}

test "a sideways JPEG is reported, listed and written upright" with scenarios {
  with_tool(() => {
    write_file("photo.jpg", gray_jpeg(200, 100, [(rect(0, 0, 16, 8), 0)], orientation_note(6)))
    expect run_command("check photo.jpg") == CommandResult {
      exit_code: 1,
      stdout: """
        photo.jpg: 1 cover, 1 doubtful
          1. at 92 0 8 16, unlisted: DOUBTFUL: it's stored as JPEG
          DOUBTFUL: the file holds extra data, such as text or a thumbnail
          {jpeg_fault}
        Not safe to publish: 1 of 1 page.

        """,
    }

    write_file("list.txt", "hide 0 150 40 20 photo.jpg")
    expect run_command("fix photo.jpg -a list.txt -o out").exit_code == 0
    expect read_file_bytes("out/pages/photo.png")
      == white_file(100, 200, [(rect(92, 0, 8, 16), 0), (rect(0, 150, 40, 20), 0)])
    sheet = saved_text("out/review.html")
    expect sheet.count("Replaced: it") == 2 and not sheet.contains("Already solid")
  })
}

test "of a JPEG's notes, only the resolution reaches the fixed page" (words: List<u8>)
    with scenarios {
  with_tool(() => {
    notes = jfif(2, 118, 59) + segment(each(0xe1, 0xe2, 0xfe), concat(["Jane", words]))
    write_file("scan.jpg", concat([gray_jpeg(100, 60, [], notes), words]))
    expect run_command("fix scan.jpg -o out").exit_code == 0
    expect read_file_bytes("out/pages/scan.png")
      == with_chunk(white_file(100, 60, []), "pHYs", [0, 0, 46, 24, 0, 0, 23, 12, 1])
  })
}

test "a JPEG's last extension becomes .png, and a PNG keeps its name" with scenarios {
  with_tool(() => {
    (name, written) = each(
      ("a.b.JPG", "a.b.png"),
      ("scan", "scan.png"),
      ("scan.", "scan.png"),
      ("scan.png", "scan.png"),
      (".scan", ".scan.png"),
    )
    write_file(name, gray_jpeg(8, 8, []))
    write_file("other.jpg", bar_file(0))
    expect run_command("fix {name} other.jpg -o out").exit_code == 0
    expect read_file_bytes("out/pages/{written}") == white_file(8, 8, [])
    expect read_file_bytes("out/pages/other.jpg") == bar_file(0)
  })
}

test "two pages that would be written under one name are checked, but not fixed" with scenarios {
  with_tool(() => {
    write_file("scan.jpg", gray_jpeg(8, 8, []))
    write_file("scan.png", bar_file(0))
    result = run_command("check scan.jpg scan.png")
    expect result.exit_code == 1
    expect result.stdout.contains("scan.jpg: no covers") and result.stdout.contains("scan.png: 1 ")
    expect run_command("fix scan.jpg solid.png scan.png -o out")
      == refusal("scan.jpg and scan.png would both be written as scan.png")
    expect read_file_bytes("out/pages/scan.png") is none and read_file("out/review.html") is none
  })
}

test "a JPEG that can't be read is refused by name, and nothing is written" with scenarios {
  with_tool(() => {
    whole = gray_jpeg(100, 60, [])
    (file, reason) = each(
      (whole[..whole.size - 1].list(), "cut short"),
      (whole.replace([0xff, 0xc0], [0xff, 0xc9]), "unsupported"),
      (whole.replace([0xff, 0xdb], [0xff, 0xfe]), "damaged"),
      (whole.replace([0, 60, 0, 100], [255, 255, 255, 255]), "too large"),
    )
    write_file("bad.jpg", file)
    result = run_command(each("check solid.png bad.jpg", "fix solid.png bad.jpg -o out"))
    expect result.exit_code == 2 and result.stdout == ""
    expect result.stderr.starts_with("blackout: bad.jpg: ") and result.stderr.contains(reason)
    expect read_file_bytes("out/pages/solid.png") is none
  })
}

fn sheet_sizes(pdf_bytes: [u8]) -> List<Text> {
  pdf_bytes.utf8_lossy().split_text("/MediaBox [0 0 ").list()[1..].map(rest => rest.cut(']').0)
}

test "the PDF has a sheet for each page, in the order given" with scenarios {
  with_tool(() => {
    write_file("c.jpg", gray_jpeg(255, 330, [], jfif(1, 300, 300)))
    write_file("a.jpg", gray_jpeg(400, 300, [], jfif(1, 72, 72)))
    write_file("b.png", white_file(117, 3600, []))
    write_file("d.jpg", gray_jpeg(200, 200, [], jfif(1, 100, 200) + orientation_note(8)))
    expect run_command("fix c.jpg a.jpg b.png d.jpg --pdf --out fixed").exit_code == 0
    expect sheet_sizes(saved("fixed/document.pdf"))
      == ["61.2 79.2", "816 612", "468 14400", "72 144"]
  })
}

test "--pdf adds a PDF of the fixed pages, and points to it, and changes nothing else"
    with scenarios {
  with_tool(() => {
    write_file("line.png", inked_file(each([bar].list(), [bar, rect(30, 0, 1, 60)])))
    plain = run_command("fix line.png faint.png -o plain")
    result = run_command("fix line.png faint.png --pdf -o out")
    pointer = "Wrote them as one PDF too: out/document.pdf\n"
    expect result.exit_code == plain.exit_code and result.stdout.contains(pointer)
    expect result.stdout.replace(pointer, "") == plain.stdout.replace("plain/", "out/")

    files = [saved("plain/pages/line.png"), saved("plain/pages/faint.png")]
    expect [saved("out/pages/line.png"), saved("out/pages/faint.png")] == files
    var expected = List<u8>()
    write_pdf(files, piece => expected.extend(piece))
    expect saved("out/document.pdf") == expected and read_file_bytes("plain/document.pdf") is none
    expect saved_text("out/review.html").contains("href='document.pdf'")
    expect not saved_text("plain/review.html").contains("document.pdf")
  })
}

test "the PDF is the same whatever was hidden, and whatever the files were called" with scenarios {
  with_tool(() => {
    write_file("Jane.png", concat([bar_file(each(2, 120), each(24, 60)), "Doe"]))
    _ = run_command("fix faint.png --pdf -o first")
    _ = run_command("fix Jane.png --pdf -o second")
    expect saved("first/document.pdf") == saved("second/document.pdf")
  })
}

test "no PDF is written if anything is refused, and check has no --pdf" with scenarios {
  with_tool(() => {
    write_file("report.pdf", pdf_file)
    write_file("empty.jpg", "")
    write_file("list.txt", "hide 10 10 40 20 empty.png\n")
    (command, reason) = each(
      ("fix report.pdf --pdf --out fixed", "export"),
      ("fix solid.png empty.jpg --pdf --out fixed", "empty.jpg"),
      ("fix empty.jpg --areas list.txt --pdf --out fixed", "given"),
      ("check solid.png --pdf", "--pdf"),
    )
    result = run_command(command)
    expect result.exit_code == 2 and result.stdout == "" and result.stderr.contains(reason)
    expect read_file_bytes("fixed/document.pdf") is none
  })
}

test "whatever fails, there's a whole PDF with its pages, or nothing" with scenarios {
  with_tool(() => {
    write_file("scan.jpg", gray_jpeg(24, 16, []))
    check_all_or_nothing("fix solid.png scan.jpg --pdf -o out")
  })
}

test "a gray line is refused as a hide line is, and a mistaken one is told all three words"
    with scenarios {
  with_tool(() => {
    write_file("memo.png", "")
    (line, message) = each(
      ("gray 10 10 40 20 memo.png", "memo.png: it isn't a PNG or JPEG file"),
      ("gray 10 10 40 20 other.png", "its page isn't one of those that were given"),
      ("gray 10 10 0 20 memo.png", "must be whole numbers of pixels"),
      ("gray 20 20 81 12 solid.png", "the area doesn't fit on its page"),
      ("grey 10 10 40 20 memo.png", "expected `hide`, `gray` or `keep`"),
    )
    write_file("list.txt", "{line}\n")
    result = run_command("{each("check", "fix --out fixed")} solid.png memo.png --areas list.txt")
    expect result.exit_code == 2 and result.stdout == "" and result.stderr.contains(message)
    expect read_file("fixed/review.html") is none
  })
}

// The list, with about half of its `hide` lines made `gray`.
fn partly_gray(list: Str, edit rng: random.Rng) -> Text {
  var mixed = ""
  for line in list.lines() {
    mixed.add(if rng.chance(0.5) { line.replace("hide", "gray") } else { line })
    mixed.add("\n")
  }

  mixed
}

// Each cover's outline and outcome.
fn drawing_on(sheet: Str) -> Text {
  (sheet.cut_text("<svg").1 else panic("it has a page")).cut_text("</svg>").0
}

test "gray changes nothing that check prints, and no outline or exit code" (seed: u32)
    with scenarios {
  with_tool(() => {
    var rng = random.new(seed)
    for trial in 0..15 {
      (page, strokes) = crowded_page(edit rng)
      list = "{strokes}hide {rng.below(90)} {rng.below(70)} 30 {rng.between(1, 10)} page.png\n"
      write_file("page.png", png_of(page))
      write_file("hide.txt", list)
      write_file("gray.txt", partly_gray(list, edit rng))
      expect run_command("check page.png -a gray.txt") == run_command("check page.png -a hide.txt")
      expect run_command("fix page.png -a gray.txt -o gray{trial}").exit_code
        == run_command("fix page.png -a hide.txt -o hide{trial}").exit_code
      expect drawing_on(saved_text("gray{trial}/review.html"))
        == drawing_on(saved_text("hide{trial}/review.html"))
    }
  })
}

test "a solid black bar that's listed as gray is safe, and is painted gray" with scenarios {
  with_tool(() => {
    (mine, theirs) = (rect(40, 40, 120, 20), rect(40, 120, 120, 20))
    write_file("memo.png", white_file(400, 200, [(mine, 0), (theirs, 0)]))
    write_file("list.txt", "gray 40 40 120 20 memo.png\n")
    passed = CommandResult {
      stdout: """
        memo.png: 2 covers, 0 doubtful
          1. at 40 40 120 20, listed on line 1: safe
          2. at 40 120 120 20, unlisted: safe
        Nothing doubtful was found.

        """,
    }

    expect run_command("check memo.png -a list.txt") == passed
    expect run_command("fix memo.png -a list.txt -o out") == CommandResult {
      stdout: """
        memo.png: 2 covers, 0 doubtful
          1. at 40 40 120 20, listed on line 1: safe; painted gray
          2. at 40 120 120 20, unlisted: safe
        Wrote 1 page with solid covers to out/pages.
        Read out/review.html before you publish them.

        """,
    }

    expect saved("out/pages/memo.png") == white_file(400, 200, [(mine, 96), (theirs, 0)])
    expect painted_gray_on(saved_text("out/review.html")) == [true, false]
    expect run_command("check out/pages/memo.png -a list.txt") == passed
    expect run_command("check out/pages/memo.png").exit_code == 0
  })
}

// For each cover, whether the sheet says that it's gray.
fn painted_gray_on(sheet: Str) -> List<Bool> {
  sheet.split_text("<li>").list()[1..].map(note => note.contains("painted gray"))
}

test "fix says which gray cover it had to paint black, and doesn't call it gray" with scenarios {
  with_tool(() => {
    (mine, theirs, apart) = (rect(20, 20, 50, 12), rect(60, 20, 50, 12), rect(20, 60, 50, 12))
    write_file("memo.png", white_file(200, 100, []))
    write_file(
      "list.txt",
      """
        gray {report.position(mine)} memo.png
        hide {report.position(theirs)} memo.png
        gray {report.position(apart)} memo.png
        """,
    )
    expect run_command("fix memo.png -a list.txt -o out") == CommandResult {
      stdout: """
        memo.png: 3 covers, 0 doubtful
          1. at 20 20 90 12, listed on line 1: safe; painted black, since it overlaps a black cover
          2. at 60 20 50 12, listed on line 2: safe
          3. at 20 60 50 12, listed on line 3: safe; painted gray
        Wrote 1 page with solid covers to out/pages.
        Read out/review.html before you publish them.

        """,
    }

    expect saved("out/pages/memo.png")
      == white_file(200, 100, [(mine, 0), (theirs, 0), (apart, 96)])
    expect painted_gray_on(saved_text("out/review.html")) == [false, false, true]
    expect saved_text("out/review.html").contains("painted black, since it overlaps a black cover")
    expect run_command("check out/pages/memo.png").exit_code == 0
  })
}

test "a gray area on a JPEG is painted gray" with scenarios {
  with_tool(() => {
    write_file("scan.jpg", gray_jpeg(100, 60, [(rect(16, 16, 48, 16), 0)]))
    write_file("list.txt", "gray 16 16 48 16 scan.jpg")
    result = run_command("fix scan.jpg -a list.txt -o out")
    expect result.exit_code == 0 and result.stdout.contains("stored as JPEG; painted gray\n")
    expect saved("out/pages/scan.png") == white_file(100, 60, [(rect(16, 16, 48, 16), 96)])
  })
}

test "a line that follows a pasted line break is read" with scenarios {
  with_tool(() => {
    write_file("memo.png", "")
    (list, message) = each(
      ("# the source\u{2028}hide 10 10 40 20 other.png\n", "line 2 of the areas: its page isn't"),
      ("# the source\u{b}gray 10 10 0 20 memo.png\n", "line 2 of the areas: X, Y, WIDTH and"),
      ("# one\u{2029}# two\u{85}hdie 10 10 40 20 memo.png\n", "line 3 of the areas: expected"),
      ("hide 10 10 40 20 memo.png\u{2028}keep 0 0 5 5 memo.png\n", "it isn't a PNG or JPEG file"),
      ("# page one\u{c}hide 10 10 40 20 other.png\n", "line 2 of the areas: its page isn't"),
    )
    write_file("list.txt", list)
    result = run_command("{each("check", "fix --out fixed")} memo.png --areas list.txt")
    expect result.exit_code == 2 and result.stdout == "" and result.stderr.contains(message)
  })
}

// These use the thickness of a Letter page at 300 dpi, so that a test need only draw part of one.
const check_at_300_dpi = "check page.png -a list.txt --thickness 21"
const fix_at_300_dpi = "fix page.png -a list.txt --thickness 21 -o out"

test "fix names a letter that was erased from off-white paper, unless it's hidden or kept"
    with scenarios {
  with_tool(() => {
    letter = rect(420, 300, 4, 30)
    var page = filled_page(500, 400, [(:gray, 250), (:alpha, 255)])
    draw(edit page.planes[1], letter, 0)
    write_file("page.png", file_with_alpha(page))
    list = each("", "hide 410 290 30 50 page.png", "keep 410 290 30 50 page.png")
    write_file("list.txt", list)
    result = run_command(fix_at_300_dpi)
    expect result.exit_code == if list == "" { 1 } else { 0 }
    for said in [result.stdout, saved_text("out/review.html")] {
      expect said.contains("erased pixels") == (list == "")
      expect said.contains("420 300 4 30") == (list == "")
    }

    outline = `<rect x="420" y="300" width="4" height="30"/>`
    expect saved_text("out/review.html").contains(outline) == (list == "")
    expect not run_command("check page.png -a list.txt").stdout.contains("erased")
    if not list.starts_with("hide") {
      expect saved("out/pages/page.png")
        == white_file(500, 400, [(page.bounds(), 250), (letter, 255)])
    }
  })
}

// The rectangle around the pixels that are more than half transparent, not kept, and not painted
// black.
fn erased_but_showing(alphas: Plane, kept: [Rect], fixed: Page) -> Rect? {
  var pixels = List<Rect>()
  for y, row in alphas.rows {
    for x, alpha in row {
      pixel = rect(x, y, 1, 1)
      is_kept = kept.any(area => area.contains(pixel))
      if alpha <= 127 and not is_kept and fixed.planes[0].rows[y][x] != 0 { pixels.push(pixel) }
    }
  }

  if pixels.is_empty() { none } else { bounds_of(pixels) }
}

test "on opaque paper, fix names whatever was erased and is neither covered nor kept" (seed: u32)
    with scenarios {
  with_tool(() => {
    var rng = random.new(seed)
    for trial in 0..40 {
      is_opaque = rng.chance(0.8)
      var page = filled_page(60, 40, [(:gray, 250), (:alpha, if is_opaque { 255 } else { 0 })])
      for _ in 0..rng.below(4) {
        alpha = rng.choice([u8(0), 13, 127, 128]) else panic("not empty")
        draw(edit page.planes[1], any_rect(edit rng, page.bounds(), 14, 14), alpha)
      }

      kept = List.filled_by(rng.below(3), _ => any_rect(edit rng, page.bounds(), 60, 60))
      lines = kept.map(area => "keep {report.position(area)} page.png\n")
      hidden = "hide {report.position(any_rect(edit rng, page.bounds(), 25, 25))} page.png"
      write_file("list.txt", lines.join("") + hidden)
      write_file("page.png", file_with_alpha(page))
      result = run_command("fix page.png -a list.txt -o out{trial}")
      fixed = saved_page("out{trial}/pages/page.png")
      sheet = saved_text("out{trial}/review.html")
      if is_opaque and erased_but_showing(page.planes[1], kept, fixed) is some(area) {
        words = "erased pixels within {report.position(area)}"
        expect result.exit_code == 1 and result.stdout.contains(words) and sheet.contains(words)
        expect count_after("There are erased pixels on ", result) == 1
      } else {
        expect not result.stdout.contains("erased") and not sheet.contains("erased")
        expect result.exit_code == if sheet.contains("Look at what") { 1 } else { 0 }
      }
    }
  })
}

// Fixes the top left part of a white page, and returns what's printed and the page that's written.
fn fixed_at_300_dpi(patches: [(Rect, u8)], line: Str) -> (CommandResult, Page) {
  write_file("page.png", white_file(2300, 950, patches))
  write_file("list.txt", if line == "" { "" } else { "{line} page.png" })
  result = run_command(fix_at_300_dpi)
  (result, saved_page("out/pages/page.png"))
}

fn has_tone(page: Page, area: Rect, tone: Int) -> Bool {
  page.planes[0].rows[area.top..area.bottom].all(row => {
    row[area.left..area.right].all(sample => sample == tone)
  })
}

test "the agency's cut stays black if a gray area's cover takes it in" with scenarios {
  with_tool(() => {
    (strip, block) = (rect(400, 300, 1500, 50), rect(400, 300, 1600, 600))
    (theirs, mine, tone) = each(
      (strip, rect(1900, 300, 300, 50), 0),
      (strip, rect(1902, 300, 300, 50), 0),
      (strip, rect(421, 300, 1479, 50), 0),
      (strip, rect(420, 300, 1480, 50), 96),
      (block, rect(1000, 560, 200, 45), 0),
    )
    opening = rect(600, 500, 1200, 165)
    (result, fixed) =
      fixed_at_300_dpi([(theirs, 0), (opening, 255)], "gray {report.position(mine)}")
    expect result.exit_code == 0 and has_tone(fixed, theirs, tone) and has_tone(fixed, mine, tone)
    for said in [result.stdout, saved_text("out/review.html")] {
      expect said.contains("painted black") == (tone == 0)
      expect said.contains("painted gray") == (tone == 96)
    }
  })
}

test "the underscores of a hidden name are covered" with scenarios {
  with_tool(() => {
    inks = [rect(400, 260, 340, 44), rect(430, 310, 25, 2), rect(570, 310, 25, 2)]
    (result, fixed) = fixed_at_300_dpi(in_black(inks), "")
    expect run_command(check_at_300_dpi).exit_code == 1
    expect result.exit_code == 0 and has_tone(fixed, bounds_of(inks), 0)
  })
}

test "fix says to look at an accent that could be a comma of the line above" with scenarios {
  with_tool(() => {
    inks = [rect(400, 300, 200, 40), rect(420, 290, 8, 6), rect(412, 258, 4, 35)]
    (result, _) = fixed_at_300_dpi(in_black(inks), "hide 400 300 200 40")
    expect run_command(check_at_300_dpi).exit_code == 1
    expect result.exit_code == 1 and result.stdout.lines()[1].ends_with("so look at it")
    expect count_after("A mark may be left near ", result) == 1
    expect saved_text("out/review.html").contains("Look at what")
  })
}

fn part_of(page: Page, area: Rect) -> List<List<u8>> {
  page.planes[0].rows[area.top..area.bottom].map(row => row[area.left..area.right].list())
}

test "a word that's kept in an opening or a notch of a scanned block stays" with scenarios {
  with_tool(() => {
    (block, gap, letter, kept, inside) = each(
      (
        rect(400, 300, 1200, 180),
        rect(900, 360, 160, 60),
        rect(950, 378, 4, 24),
        "keep 890 350 180 80",
        rect(903, 363, 154, 54),
      ),
      (
        rect(400, 300, 1200, 120),
        rect(900, 300, 90, 60),
        rect(940, 318, 4, 24),
        "keep 890 290 110 80",
        rect(903, 300, 84, 57),
      ),
    )
    list = each(kept, "")
    speck = rect(500, block.bottom - 25, 1, 1)
    (result, fixed) = fixed_at_300_dpi([(block, 0), (speck, 3), (gap, 255), (letter, 0)], list)
    expect result.exit_code == 0
    if list == "" {
      expect has_tone(fixed, block, 0)
    } else {
      expect part_of(fixed, inside) == part_of(saved_page("page.png"), inside)
      expect without(runs_of([block]), [inside]).all(run => has_tone(fixed, run, 0))
    }
  })
}

test "fix names the cover that's widened into a kept opening, and exits with 1" with scenarios {
  with_tool(() => {
    (block, opening, tip) =
      (rect(400, 300, 1200, 180), rect(900, 360, 160, 60), rect(950, 360, 4, 8))
    (result, fixed) =
      fixed_at_300_dpi([(block, 0), (opening, 255), (tip, 0)], "keep 890 350 180 80")
    expect result.exit_code == 1 and result.stdout.contains("kept opening, so look at it")
    expect count_after("A kept opening is cut into by ", result) == 1
    expect saved_text("out/review.html").contains("widened into a kept opening. Look at")
    expect has_tone(fixed, tip, 0) and has_tone(fixed, rect(903, 371, 154, 46), 255)
    expect not run_command(check_at_300_dpi).stdout.contains("look")
  })
}
