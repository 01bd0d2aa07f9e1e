// Areas that are listed as gray.
import random
import server/scenarios { CommandResult, run_command, write_file }
import ../geometry { rect }
import ../jpeg/making { gray_jpeg }
import ../main {
  crowded_page, fixed_at_300_dpi, has_tone, png_of, saved, saved_text, white_file, with_tool,
}
import ../report

// The list, with about half of its `hide` lines made `gray`.
fn partly_gray(list: Str, edit rng: random.Rng) -> Text {
  var mixed = ""
  for line in list.lines() {
    mixed.add(if rng.chance(0.5) { line.replace("hide", "gray") } else { line })
    mixed.add("\n")
  }

  mixed
}

// Each cover's outline and outcome.
fn drawing_on(sheet: Str) -> Text {
  (sheet.cut_text("<svg").1 else panic("it has a page")).cut_text("</svg>").0
}

test "gray changes nothing that check prints, and no outline or exit code" (seed: u32)
    with scenarios {
  with_tool(() => {
    var rng = random.new(seed)
    for trial in 0..15 {
      (page, strokes) = crowded_page(edit rng)
      list = "{strokes}hide {rng.below(90)} {rng.below(70)} 30 {rng.between(1, 10)} page.png\n"
      write_file("page.png", png_of(page))
      write_file("hide.txt", list)
      write_file("gray.txt", partly_gray(list, edit rng))
      expect run_command("check page.png -a gray.txt") == run_command("check page.png -a hide.txt")
      expect run_command("fix page.png -a gray.txt -o gray{trial}").exit_code
        == run_command("fix page.png -a hide.txt -o hide{trial}").exit_code
      expect drawing_on(saved_text("gray{trial}/review.html"))
        == drawing_on(saved_text("hide{trial}/review.html"))
    }
  })
}

// For each cover, whether the sheet says that it's gray.
fn painted_gray_on(sheet: Str) -> List<Bool> {
  sheet.split_text("<li>").list()[1..].map(note => note.contains("painted gray"))
}

test "a solid black bar that's listed as gray is safe, and is painted gray" with scenarios {
  with_tool(() => {
    (mine, theirs) = (rect(40, 40, 120, 20), rect(40, 120, 120, 20))
    write_file("memo.png", white_file(400, 200, [(mine, 0), (theirs, 0)]))
    write_file("list.txt", "gray 40 40 120 20 memo.png\n")
    passed = CommandResult {
      stdout: """
        memo.png: 2 covers, 0 doubtful
          1. at 40 40 120 20, listed on line 1: safe
          2. at 40 120 120 20, unlisted: safe
        Nothing doubtful was found.

        """,
    }

    expect run_command("check memo.png -a list.txt") == passed
    expect run_command("fix memo.png -a list.txt -o out") == CommandResult {
      stdout: """
        memo.png: 2 covers, 0 doubtful
          1. at 40 40 120 20, listed on line 1: safe; painted gray
          2. at 40 120 120 20, unlisted: safe
        Wrote 1 page with solid covers to out/pages.
        Read out/review.html before you publish them.

        """,
    }

    expect saved("out/pages/memo.png") == white_file(400, 200, [(mine, 96), (theirs, 0)])
    expect painted_gray_on(saved_text("out/review.html")) == [true, false]
    expect run_command("check out/pages/memo.png -a list.txt") == passed
    expect run_command("check out/pages/memo.png").exit_code == 0
  })
}

test "fix says which gray cover it had to paint black, and doesn't call it gray" with scenarios {
  with_tool(() => {
    (mine, theirs, apart) = (rect(20, 20, 50, 12), rect(60, 20, 50, 12), rect(20, 60, 50, 12))
    write_file("memo.png", white_file(200, 100, []))
    write_file(
      "list.txt",
      """
        gray {report.position(mine)} memo.png
        hide {report.position(theirs)} memo.png
        gray {report.position(apart)} memo.png
        """,
    )
    expect run_command("fix memo.png -a list.txt -o out") == CommandResult {
      stdout: """
        memo.png: 3 covers, 0 doubtful
          1. at 20 20 90 12, listed on line 1: safe; painted black, since it overlaps a black cover
          2. at 60 20 50 12, listed on line 2: safe
          3. at 20 60 50 12, listed on line 3: safe; painted gray
        Wrote 1 page with solid covers to out/pages.
        Read out/review.html before you publish them.

        """,
    }

    expect saved("out/pages/memo.png")
      == white_file(200, 100, [(mine, 0), (theirs, 0), (apart, 96)])
    expect painted_gray_on(saved_text("out/review.html")) == [false, false, true]
    expect saved_text("out/review.html").contains("painted black, since it overlaps a black cover")
    expect run_command("check out/pages/memo.png").exit_code == 0
  })
}

test "a gray area on a JPEG is painted gray" with scenarios {
  with_tool(() => {
    write_file("scan.jpg", gray_jpeg(100, 60, [(rect(16, 16, 48, 16), 0)]))
    write_file("list.txt", "gray 16 16 48 16 scan.jpg")
    result = run_command("fix scan.jpg -a list.txt -o out")
    expect result.exit_code == 0 and result.stdout.contains("stored as JPEG; painted gray\n")
    expect saved("out/pages/scan.png") == white_file(100, 60, [(rect(16, 16, 48, 16), 96)])
  })
}

test "the agency's cut stays black if a gray area's cover takes it in" with scenarios {
  with_tool(() => {
    (strip, block) = (rect(400, 300, 1500, 50), rect(400, 300, 1600, 600))
    (theirs, mine, tone) = each(
      (strip, rect(1900, 300, 300, 50), 0),
      (strip, rect(1902, 300, 300, 50), 0),
      (strip, rect(421, 300, 1479, 50), 0),
      (strip, rect(420, 300, 1480, 50), 96),
      (block, rect(1000, 560, 200, 45), 0),
    )
    opening = rect(600, 500, 1200, 165)
    (result, fixed) =
      fixed_at_300_dpi([(theirs, 0), (opening, 255)], "gray {report.position(mine)}")
    expect result.exit_code == 0 and has_tone(fixed, theirs, tone) and has_tone(fixed, mine, tone)
    for said in [result.stdout, saved_text("out/review.html")] {
      expect said.contains("painted black") == (tone == 0)
      expect said.contains("painted gray") == (tone == 96)
    }
  })
}
