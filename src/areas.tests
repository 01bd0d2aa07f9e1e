import ./geometry { rect }

test "comments and blank lines are skipped, and a name may have spaces" {
  text = "\u{feff}# the source\n\n  hide 1 2  30 4\tpage 1.png \nkeep 0 0 5 6 b.png"
    + "\ngray 7 8 9 1 b.png"
  expect parse_areas(text.replace("\n", each("\n", "\r\n", "\r")), ["page 1.png", "b.png"]) == [
    Area { line: 3, action: :hide, rect: rect(1, 2, 30, 4), page_name: "page 1.png" },
    Area { line: 4, action: :keep, rect: rect(0, 0, 5, 6), page_name: "b.png" },
    Area { line: 5, action: :gray, rect: rect(7, 8, 9, 1), page_name: "b.png" },
  ]
}

test "no mistaken line is skipped" {
  verb = each("hide", "gray")
  expect parse_areas(each("{verb} 1 2 3 4", "blur 1 2 3 4 a.png", "a.png"), [
    "a.png",
  ]) fails BadLine { line: 1, mistake: :bad_form }

  numbers = each("-1 2 3 4", "1 2 0 4", "1 2 3 0", "1.5 2 3 4", "2147483647 0 1 1", "0 0 1 1e99")
  expect parse_areas("\n{verb} {numbers} a.png", ["a.png"]) fails BadLine {
    line: 2,
    mistake: :bad_numbers,
  }

  expect parse_areas("{verb} 1 2 3 4 A.png", ["a.png"]) fails BadLine {
    line: 1,
    mistake: :unknown_page,
  }
}

test "gray has no other spelling" {
  line = "{each("grey", "Gray", "GRAY", "gra", "grays")} 1 2 3 4 a.png"
  expect parse_areas(line, ["a.png"]) fails BadLine { line: 1, mistake: :bad_form }
}

// Unicode's mandatory line breaks, from its annex 14.
const line_breaks = ["\r\n", "\r", "\u{b}", "\u{c}", "\u{85}", "\u{2028}", "\u{2029}", "\n"]

type BreakIndex = Int where 0 <= it < 8
type Line = blank | comment | area

test "every area is read under its line's number, however the lines end" (
  lines: List<(Line, BreakIndex)>,
) {
  var text = "", expected = List<Area>()
  for at, (line, ending) in lines {
    text.add(match line {
      // An LF right after a CR would be part of the same break.
      :blank => if text.ends_with("\r") { " " } else { "" }
      :comment => "# Åsa’s name…"  // These share bytes with U+0085 and U+2028.
      :area => "hide {at} 2 3 4 Å….png"
    })

    text.add(line_breaks[ending])
    if line == :area {
      expected.push(Area {
        line: at + 1,
        action: :hide,
        rect: rect(at, 2, 3, 4),
        page_name: "Å….png",
      })
    }
  }

  expect parse_areas(text, ["Å….png"]) == expected
}
