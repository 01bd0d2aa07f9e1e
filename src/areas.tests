import ./geometry { rect }

test "comments and blank lines are skipped, and a name may have spaces" {
  text = "\u{feff}# the source\n\n  hide 1 2  30 4\tpage 1.png \nkeep 0 0 5 6 b.png"
    + "\ngray 7 8 9 1 b.png"
  expect parse_areas(text.replace("\n", each("\n", "\r\n", "\r")), ["page 1.png", "b.png"]) == [
    Area { line: 3, action: :hide, rect: rect(1, 2, 30, 4), page_name: "page 1.png" },
    Area { line: 4, action: :keep, rect: rect(0, 0, 5, 6), page_name: "b.png" },
    Area { line: 5, action: :gray, rect: rect(7, 8, 9, 1), page_name: "b.png" },
  ]
}

test "no mistaken line is skipped" {
  verb = each("hide", "gray")
  expect parse_areas(each("{verb} 1 2 3 4", "blur 1 2 3 4 a.png", "a.png"), [
    "a.png",
  ]) fails BadLine { line: 1, mistake: :bad_form }

  numbers = each("-1 2 3 4", "1 2 0 4", "1 2 3 0", "1.5 2 3 4", "2147483647 0 1 1", "0 0 1 1e99")
  expect parse_areas("\n{verb} {numbers} a.png", ["a.png"]) fails BadLine {
    line: 2,
    mistake: :bad_numbers,
  }

  expect parse_areas("{verb} 1 2 3 4 A.png", ["a.png"]) fails BadLine {
    line: 1,
    mistake: :unknown_page,
  }
}

test "gray has no other spelling" {
  line = "{each("grey", "Gray", "GRAY", "gra", "grays")} 1 2 3 4 a.png"
  expect parse_areas(line, ["a.png"]) fails BadLine { line: 1, mistake: :bad_form }
}
