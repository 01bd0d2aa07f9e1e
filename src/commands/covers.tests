// Finding, checking and replacing covers.
import server/scenarios { CommandResult, read_file_bytes, run_command, write_file }
import ../drawing { draw, in_black, inked_page }
import ../geometry { Rect, bounds_of, rect }
import ../main {
  bar, bar_file, check_at_300_dpi, fixed_at_300_dpi, has_tone, inked_file, png_of, saved_page,
  white_file, with_tool,
}
import ../runs { runs_of, without }

test "check passes a solid cover, and not one that's a single level off" with scenarios {
  with_tool(() => {
    expect run_command("check solid.png -a solid.txt") == CommandResult {
      stdout: """
        solid.png: 1 cover, 0 doubtful
          1. at 20 20 50 12, listed on line 1: safe
        Nothing doubtful was found.

        """,
    }

    expect run_command("check solid.png faint.png -a both.txt") == CommandResult {
      exit_code: 1,
      stdout: """
        solid.png: 1 cover, 0 doubtful
          1. at 20 20 50 12, listed on line 2: safe
        faint.png: 1 cover, 1 doubtful
          1. at 20 20 50 12, listed on line 3: DOUBTFUL: gray varies by 1/255
        Not safe to publish: 1 of 2 pages.

        """,
    }
  })
}

test "fix writes the same page, whatever was beneath the cover or after the file's end"
    with scenarios {
  with_tool(() => {
    write_file("faint.png", concat([bar_file(each(1, 90, 255), each(20, 68)), "more"]))
    result = run_command("fix solid.png faint.png -a both.txt -o out")
    expect result.exit_code == 0 and result.stdout.contains("Wrote 2 pages")
    expect read_file_bytes("out/pages/solid.png") == bar_file(0)
    expect read_file_bytes("out/pages/faint.png") == inked_file([rect(19, 19, 52, 14)])
  })
}

type Place = Int where 0 <= it < 30
data Listing { is_on_second: Bool, is_kept: Bool, numbers: [Place; 4] }
type Listings = List<Listing> where it.size <= 6

test "each listed area is black on its own page, and nothing far from one is" (listings: Listings)
    with scenarios {
  with_tool(() => {
    names = ["first.png", "second.png"]
    var list = "", hidden: List<List<Rect>> = [[], []]
    for Listing { is_on_second, is_kept, numbers: [x, y, width, height] } in listings {
      verb = if is_kept { "keep" } else { "hide" }
      list.add("{verb} {x} {y} {width + 1} {height + 1} {names[Int(is_on_second)]}\n")
      if not is_kept {
        hidden[Int(is_on_second)].push(rect(x, y, width + 1, height + 1))
      }
    }

    var page = inked_page(100, 60, [])
    for y, edit row in page.planes[0].rows { row.fill(u8(230 + y % 2)) }
    for name in names { write_file(name, png_of(page)) }
    write_file("list.txt", list)
    expect run_command("fix first.png second.png -a list.txt -o out").exit_code == 0
    for at, name in names {
      fixed = saved_page("out/pages/{name}")
      var expected = copy fixed
      near: List<Rect> = if hidden[at].is_empty() {
        []
      } else {
        [bounds_of(hidden[at]).grown(1, page.bounds())]
      }

      for run in without(runs_of([page.bounds()]), near) {
        draw(edit expected.planes[0], run, u8(230 + run.top % 2))
      }

      for area in hidden[at] { draw(edit expected.planes[0], area, 0) }
      expect fixed == expected
    }
  })
}

test "a cover that isn't listed is found, unless it's kept or too thin" with scenarios {
  with_tool(() => {
    expect run_command("check faint.png").stdout.contains("at 20 20 50 12, unlisted: DOUBTFUL")
    expect run_command("check faint.png --thickness 13").stdout.contains("faint.png: no covers")
    expect run_command("check faint.png --thickness 3").exit_code == 2
    write_file("keep.txt", "keep 10 10 80 40 faint.png")
    expect run_command("check faint.png -a keep.txt") == CommandResult {
      stdout: """
        faint.png: no covers
          kept at 10 10 80 40: not searched for covers
        Nothing doubtful was found.

        """,
    }
  })
}

test "a marker over an initial is found and replaced" with scenarios {
  with_tool(() => {
    (marker, stem) = (rect(500, 500, 40, 40), rect(510, 505, 4, 20))
    write_file("page.png", white_file(2550, 3300, [(marker, 25), (stem, 0)]))
    result = run_command("check page.png")
    expect result.exit_code == 1 and result.stdout.contains("at 500 500 40 40, unlisted: DOUBTFUL")
    expect run_command("fix page.png -o out").exit_code == 0
    expect read_file_bytes("out/pages/page.png")
      == white_file(2550, 3300, [(rect(497, 497, 46, 46), 0)])
  })
}

test "a cover on a scrolling screenshot is found and replaced" with scenarios {
  with_tool(() => {
    (box, stem) = (rect(100, 500, 300, 40), rect(150, 510, 4, 20))
    write_file("page.png", white_file(1170, 12_000, [(box, 0), (stem, 8)]))
    result = run_command("check page.png")
    expect result.exit_code == 1 and result.stdout.contains("at 100 500 300 40, unlisted: DOUBTFUL")
    expect run_command("check page.png --thickness 75").stdout.contains("page.png: no covers")
    expect run_command("fix page.png -o out").exit_code == 0
    expect read_file_bytes("out/pages/page.png")
      == white_file(1170, 12_000, [(rect(98, 498, 304, 44), 0)])
  })
}

test "fix covers letter tips, and its page then passes the check" with scenarios {
  with_tool(() => {
    write_file("tips.png", inked_file([bar, rect(30, 16, 2, 4)]))
    expect run_command("check tips.png").stdout.contains("DOUBTFUL: ink sticks out of it")
    expect run_command("fix tips.png -o out").exit_code == 0
    expect read_file_bytes("out/pages/tips.png") == inked_file([rect(19, 15, 52, 18)])
    expect run_command("check out/pages/tips.png").exit_code == 0
  })
}

test "the underscores of a hidden name are covered" with scenarios {
  with_tool(() => {
    inks = [rect(400, 260, 340, 44), rect(430, 310, 25, 2), rect(570, 310, 25, 2)]
    (result, fixed) = fixed_at_300_dpi(in_black(inks), "")
    expect run_command(check_at_300_dpi).exit_code == 1
    expect result.exit_code == 0 and has_tone(fixed, bounds_of(inks), 0)
  })
}
