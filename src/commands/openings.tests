// Words that are kept in an opening of a cover.
import server/scenarios { run_command }
import ../geometry { Rect, rect }
import ../main {
  check_at_300_dpi, count_after, fixed_at_300_dpi, has_tone, saved_page, saved_text, with_tool,
}
import ../page { Page }
import ../runs { runs_of, without }

fn part_of(page: Page, area: Rect) -> List<List<u8>> {
  page.planes[0].rows[area.top..area.bottom].map(row => row[area.left..area.right].list())
}

test "a word that's kept in an opening or a notch of a scanned block stays" with scenarios {
  with_tool(() => {
    (block, gap, letter, kept, inside) = each(
      (
        rect(400, 300, 1200, 180),
        rect(900, 360, 160, 60),
        rect(950, 378, 4, 24),
        "keep 890 350 180 80",
        rect(903, 363, 154, 54),
      ),
      (
        rect(400, 300, 1200, 120),
        rect(900, 300, 90, 60),
        rect(940, 318, 4, 24),
        "keep 890 290 110 80",
        rect(903, 300, 84, 57),
      ),
    )
    list = each(kept, "")
    speck = rect(500, block.bottom - 25, 1, 1)
    (result, fixed) = fixed_at_300_dpi([(block, 0), (speck, 3), (gap, 255), (letter, 0)], list)
    expect result.exit_code == 0
    if list == "" {
      expect has_tone(fixed, block, 0)
    } else {
      expect part_of(fixed, inside) == part_of(saved_page("page.png"), inside)
      expect without(runs_of([block]), [inside]).all(run => has_tone(fixed, run, 0))
    }
  })
}

test "fix names the cover that's widened into a kept opening, and exits with 1" with scenarios {
  with_tool(() => {
    (block, opening, tip) =
      (rect(400, 300, 1200, 180), rect(900, 360, 160, 60), rect(950, 360, 4, 8))
    (result, fixed) =
      fixed_at_300_dpi([(block, 0), (opening, 255), (tip, 0)], "keep 890 350 180 80")
    expect result.exit_code == 1 and result.stdout.contains("kept opening, so look at it")
    expect count_after("A kept opening is cut into by ", result) == 1
    expect saved_text("out/review.html").contains("widened into a kept opening. Look at")
    expect has_tone(fixed, tip, 0) and has_tone(fixed, rect(903, 371, 154, 46), 255)
    expect not run_command(check_at_300_dpi).stdout.contains("look")
  })
}
