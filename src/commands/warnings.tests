// The covers that `fix` says to look at.
import random
import server/scenarios { CommandResult, read_file, read_file_bytes, run_command, write_file }
import ../areas { parse_areas }
import ../drawing { in_black }
import ../examination { examine }
import ../geometry { Rect, rect }
import ../main {
  bar, check_at_300_dpi, count_after, crowded_page, fixed_at_300_dpi, inked_file, png_of,
  saved_page, saved_text, white_file, with_tool,
}
import ../page { Page }
import ../picture { Picture }
import ../png/hints { Hints }
import ../runs { runs_of, without }

test "fix writes the pages but exits with 1 if ink runs on from a cover" with scenarios {
  with_tool(() => {
    write_file("line.png", inked_file([bar, rect(30, 0, 1, 60)]))
    result = run_command("fix line.png -o out")
    expect result.exit_code == 1 and result.stdout.contains("Ink runs on from 1 cover")
    expect read_file("out/review.html") is some(sheet) and sheet.contains("Look at what")
  })
}

test "fix names the cover that cuts into the line above, and exits with 1" with scenarios {
  with_tool(() => {
    (cover, tip, letter) = (rect(50, 50, 60, 12), rect(60, 45, 2, 5), rect(90, 34, 2, 13))
    other = rect(130, 75, 40, 12)
    write_file("page.png", white_file(200, 100, [(cover, 0), (tip, 0), (letter, 0), (other, 0)]))
    expect run_command("fix page.png -o out") == CommandResult {
      exit_code: 1,
      stdout: """
        page.png: 2 covers, 1 doubtful
          1. at 50 50 60 12, unlisted: DOUBTFUL: ink sticks out of it; ink touches the final cover, so look at it
          2. at 130 75 40 12, unlisted: safe
        Wrote 1 page with solid covers to out/pages.
        Read out/review.html before you publish them.
        Ink touches 1 final cover. Look there before you publish.

        """,
    }

    expect read_file_bytes("out/pages/page.png")
      == white_file(200, 100, [(rect(49, 44, 62, 19), 0), (letter, 0), (other, 0)])
    sheet = saved_text("out/review.html")
    expect sheet.contains(`<g class="look"><rect x="49" y="44" width="62" height="19"/>`)
    expect sheet.count("Look at what") == 1
  })
}

test "fix says to look at an accent that could be a comma of the line above" with scenarios {
  with_tool(() => {
    inks = [rect(400, 300, 200, 40), rect(420, 290, 8, 6), rect(412, 258, 4, 35)]
    (result, _) = fixed_at_300_dpi(in_black(inks), "hide 400 300 200 40")
    expect run_command(check_at_300_dpi).exit_code == 1
    expect result.exit_code == 1 and result.stdout.lines()[1].ends_with("so look at it")
    expect count_after("A mark may be left near ", result) == 1
    expect saved_text("out/review.html").contains("Look at what")
  })
}

// Tries each pixel around the cover. On white paper, a tone under 203 is ink.
fn has_ink_beside(fixed: Page, boxes: [Rect], all_boxes: [Rect]) -> Bool {
  around = without(runs_of(boxes.map(box => box.grown(1, fixed.bounds()))), all_boxes)
  around.any(run => fixed.planes[0].rows[run.top][run.left..run.right].any(tone => tone < 203))
}

fn expect_told_where_to_look(page: Page, list: Str, out: Str) {
  write_file("page.png", png_of(page))
  write_file("list.txt", list)
  result = run_command("fix page.png -a list.txt -o {out}")
  fixed = saved_page("{out}/pages/page.png")
  sheet = saved_text("{out}/review.html")
  (notes, outlines) = (sheet.split_text("<li>").list(), sheet.split_text("<g class=").list())
  picture = Picture { page, hints: Hints(), has_extra_data: false }
  covers = examine("page.png", picture, parse_areas(list, ["page.png"]), none).covers
  var exit_code = 0, touched = 0
  for at, cover in covers {
    is_touched = has_ink_beside(fixed, cover.boxes, covers.flat_map(other => other.boxes))
    is_stray = cover.edge == :has_stray_mark
    needs_a_look = is_touched or is_stray or cover.edge == :runs_on
    if needs_a_look { exit_code = 1 }
    if is_touched { touched += 1 }
    expect result.stdout.lines()[1 + at].contains("look at it") == (is_touched or is_stray)
    expect notes[1 + at].contains("Look at") == needs_a_look
    expect outlines[2 + at].starts_with(`"look"`) == needs_a_look
  }

  expect result.exit_code == exit_code
  expect count_after("Ink runs on from ", result) == covers.count(cover => cover.edge == :runs_on)
  expect count_after("Ink touches ", result) == touched
  expect count_after("A mark may be left near ", result)
    == covers.count(cover => cover.edge == :has_stray_mark)
}

// A scenario gets few seeds, so each one draws many pages.
test "fix says to look at just the covers that ink touches as written, runs on from or strays near" (
  seed: u32,
) with scenarios {
  with_tool(() => {
    var rng = random.new(seed)
    for trial in 0..40 {
      (page, list) = crowded_page(edit rng)
      expect_told_where_to_look(page, list, "out{trial}")
    }
  })
}
