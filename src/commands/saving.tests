// The folder that `fix` writes, and the review sheet in it.
import server/scenarios {
  check_all_or_nothing, check_concurrent, read_file, read_file_bytes, run_command, write_file,
}
import ../main { bar_file, refusal, saved_text, with_tool }

test "fix writes nothing if one page fails" with scenarios {
  with_tool(() => {
    expect run_command("fix solid.png both.txt -o out").exit_code == 2
    expect read_file_bytes("out/pages/solid.png") is none
  })
}

test "fix never writes over a page" with scenarios {
  with_tool(() => {
    _ = run_command("fix faint.png -o out")
    write_file("out/pages/faint.png", bar_file(9))
    expect run_command("fix out/pages/faint.png -o out")
      == refusal("can't write out: it already exists")
    expect run_command("fix faint.png -o faint.png").exit_code == 2
    expect read_file_bytes("out/pages/faint.png") == bar_file(9)
    expect read_file_bytes("faint.png") == bar_file(1)
  })
}

test "whatever fails, there's a whole set of pages or none" with scenarios {
  with_tool(() => check_all_or_nothing("fix solid.png faint.png -a both.txt -o out"))
}

test "two runs at once don't mix their pages" with scenarios {
  with_tool(() => check_concurrent("fix solid.png -o out", "fix faint.png -o out", busy: ["busy"]))
}

test "the review sheet is the same whatever was hidden, and doesn't quote the list" with scenarios {
  with_tool(() => {
    _ = run_command("fix solid.png faint.png -a both.txt -o first")
    write_file("faint.png", bar_file(each(2, 120), each(24, 60)))
    _ = run_command("fix solid.png faint.png -a both.txt -o second")
    sheet = saved_text("first/review.html")
    expect read_file("second/review.html") == sheet
    expect sheet.contains("Already solid.") and sheet.contains("Replaced: gray varies.")
    expect not sheet.contains("Jane")
  })
}

test "a page's name can't add markup to the sheet, or break its link" with scenarios {
  with_tool(() => {
    write_file("<b>#1.png", bar_file(0))
    expect run_command("fix <b>#1.png -o out").exit_code == 0
    sheet = saved_text("out/review.html")
    expect sheet.contains("<h2>&lt;b&gt;#1.png") and sheet.contains("pages/%3Cb%3E%231.png")
  })
}
