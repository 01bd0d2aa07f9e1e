// What a file holds that can't be seen: extra data, and transparent or erased pixels.
import random
import server/scenarios { read_file_bytes, run_command, write_file }
import ../drawing { any_rect, draw, filled_page }
import ../geometry { Rect, bounds_of, rect }
import ../main {
  bar_file, count_after, fix_at_300_dpi, saved, saved_page, saved_text, white_file, with_chunk,
  with_tool,
}
import ../page { Page, Plane }
import ../png/chunks { add_chunk, signature }
import ../report
import ../zlib/deflate { deflate }

test "check doesn't pass a file with bytes after its end" with scenarios {
  with_tool(() => {
    write_file("solid.png", concat([bar_file(0), "the uncropped page"]))
    result = run_command("check solid.png")
    expect result.exit_code == 1 and result.stdout.contains("DOUBTFUL: the file holds extra data")
  })
}

test "text in a cHRM chunk doesn't pass, and isn't passed on" with scenarios {
  with_tool(() => {
    plain = bar_file(0)
    write_file("solid.png", with_chunk(plain, "cHRM", "The source is Jane Doe, floor 3."))
    result = run_command("check solid.png")
    expect result.exit_code == 1 and result.stdout.contains("DOUBTFUL: the file holds extra data")
    expect run_command("fix solid.png -o out").exit_code == 0
    expect read_file_bytes("out/pages/solid.png") == plain
  })
}

test "check doesn't pass one pixel that's less than opaque, far from any cover" with scenarios {
  with_tool(() => {
    alpha = each(u8(255), 254, 0)
    var file = signature.list()
    add_chunk(edit file, "IHDR", [0, 0, 0, 2, 0, 0, 0, 1, 8, 4, 0, 0, 0])
    add_chunk(edit file, "IDAT", deflate([0, 240, 255, 240, alpha]))
    add_chunk(edit file, "IEND", "")
    write_file("clear.png", file)
    result = run_command("check solid.png clear.png")
    expect result.exit_code == if alpha == 255 { 0 } else { 1 }
    expect result.stdout.contains("DOUBTFUL: some pixels are transparent") == (alpha != 255)
  })
}

// The page has a plane of gray, and then one of alpha.
fn file_with_alpha(page: Page) -> List<u8> {
  var stored = List<u8>(), file = signature.list()
  for y, grays in page.planes[0].rows {
    stored.push(0)
    for x, gray in grays { stored.extend([gray, page.planes[1].rows[y][x]]) }
  }

  size = concat([u32(page.width).be_bytes(), u32(page.height).be_bytes()])
  add_chunk(edit file, "IHDR", concat([size, [8, 4, 0, 0, 0]]))
  add_chunk(edit file, "IDAT", deflate(stored))
  add_chunk(edit file, "IEND", "")
  file
}

// Transparent paper of 200 by 100, with a black patch of each given opacity on it.
fn transparent_file(patches: [(Rect, u8)]) -> List<u8> {
  var page = filled_page(200, 100, [(:gray, 0), (:alpha, 0)])
  for (area, alpha) in patches { draw(edit page.planes[1], area, alpha) }
  file_with_alpha(page)
}

test "a word that's too transparent to see is written pure white" with scenarios {
  with_tool(() => {
    (word, erased) = (rect(20, 20, 3, 12), rect(60, 20, 3, 12))
    (alpha, level) = each((u8(3), u8(255)), (12, 255), (13, 242))
    write_file("page.png", transparent_file([(word, 255), (erased, alpha)]))
    expect run_command("fix page.png -o out").exit_code == 0
    expect read_file_bytes("out/pages/page.png")
      == white_file(200, 100, [(word, 0), (erased, level)])
  })
}

test "fix names a letter that was erased from off-white paper, unless it's hidden or kept"
    with scenarios {
  with_tool(() => {
    letter = rect(420, 300, 4, 30)
    var page = filled_page(500, 400, [(:gray, 250), (:alpha, 255)])
    draw(edit page.planes[1], letter, 0)
    write_file("page.png", file_with_alpha(page))
    list = each("", "hide 410 290 30 50 page.png", "keep 410 290 30 50 page.png")
    write_file("list.txt", list)
    result = run_command(fix_at_300_dpi)
    expect result.exit_code == if list == "" { 1 } else { 0 }
    for said in [result.stdout, saved_text("out/review.html")] {
      expect said.contains("erased pixels") == (list == "")
      expect said.contains("420 300 4 30") == (list == "")
    }

    outline = `<rect x="420" y="300" width="4" height="30"/>`
    expect saved_text("out/review.html").contains(outline) == (list == "")
    expect not run_command("check page.png -a list.txt").stdout.contains("erased")
    if not list.starts_with("hide") {
      expect saved("out/pages/page.png")
        == white_file(500, 400, [(page.bounds(), 250), (letter, 255)])
    }
  })
}

// The rectangle around the pixels that are more than half transparent, not kept, and not painted
// black.
fn erased_but_showing(alphas: Plane, kept: [Rect], fixed: Page) -> Rect? {
  var pixels = List<Rect>()
  for y, row in alphas.rows {
    for x, alpha in row {
      pixel = rect(x, y, 1, 1)
      is_kept = kept.any(area => area.contains(pixel))
      if alpha <= 127 and not is_kept and fixed.planes[0].rows[y][x] != 0 { pixels.push(pixel) }
    }
  }

  if pixels.is_empty() { none } else { bounds_of(pixels) }
}

test "on opaque paper, fix names whatever was erased and is neither covered nor kept" (seed: u32)
    with scenarios {
  with_tool(() => {
    var rng = random.new(seed)
    for trial in 0..40 {
      is_opaque = rng.chance(0.8)
      var page = filled_page(60, 40, [(:gray, 250), (:alpha, if is_opaque { 255 } else { 0 })])
      for _ in 0..rng.below(4) {
        alpha = rng.choice([u8(0), 13, 127, 128]) else panic("not empty")
        draw(edit page.planes[1], any_rect(edit rng, page.bounds(), 14, 14), alpha)
      }

      kept = List.filled_by(rng.below(3), _ => any_rect(edit rng, page.bounds(), 60, 60))
      lines = kept.map(area => "keep {report.position(area)} page.png\n")
      hidden = "hide {report.position(any_rect(edit rng, page.bounds(), 25, 25))} page.png"
      write_file("list.txt", lines.join("") + hidden)
      write_file("page.png", file_with_alpha(page))
      result = run_command("fix page.png -a list.txt -o out{trial}")
      fixed = saved_page("out{trial}/pages/page.png")
      sheet = saved_text("out{trial}/review.html")
      if is_opaque and erased_but_showing(page.planes[1], kept, fixed) is some(area) {
        words = "erased pixels within {report.position(area)}"
        expect result.exit_code == 1 and result.stdout.contains(words) and sheet.contains(words)
        expect count_after("There are erased pixels on ", result) == 1
      } else {
        expect not result.stdout.contains("erased") and not sheet.contains("erased")
        expect result.exit_code == if sheet.contains("Look at what") { 1 } else { 0 }
      }
    }
  })
}
