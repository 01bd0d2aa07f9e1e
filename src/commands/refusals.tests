// Options, lists of areas and files that are refused.
import server/scenarios { read_file, read_file_bytes, run_command, write_file }
import ../geometry { rect }
import ../main { bar, bar_file, inked_file, pdf_file, refusal, with_chunk, with_tool }
import ../png/chunks { add_chunk, split }

test "mistakes in the input are refused" with scenarios {
  with_tool(() => {
    write_file("wide.txt", "hide 20 20 81 12 solid.png")
    expect run_command("check solid.png -a wide.txt")
      == refusal("line 1 of the areas: the area doesn't fit on its page")
    expect run_command("check solid.png -a both.txt")
      == refusal("line 3 of the areas: its page isn't one of those that were given")
    expect run_command("check solid.png ./solid.png") == refusal("two pages are named solid.png")
    expect run_command("check both.txt")
      == refusal("both.txt: it isn't a PNG or JPEG file, so convert it to one first")
    expect run_command("check x.png") == refusal("\"x.png\": no such file or folder")
    expect run_command("check").exit_code == 2
  })
}

test "a file that's empty, or only speaks of animation, is refused by name" with scenarios {
  with_tool(() => {
    write_file("scan.png", "These words only say that they are animated: acTL\n")
    write_file("empty.png", "")
    write_file("areas.txt", "hide 100 500 300 40 other.png\n")
    expect run_command("check scan.png")
      == refusal("scan.png: it isn't a PNG or JPEG file, so convert it to one first")
    expect run_command("fix empty.png --out fixed")
      == refusal("empty.png: it isn't a PNG or JPEG file, so convert it to one first")

    // The options and the list of areas are checked before any page is read.
    thin = run_command("check empty.png --thickness 3")
    expect thin.exit_code == 2 and thin.stdout == "" and thin.stderr.contains("thickness")
    expect run_command("fix empty.png --areas areas.txt --out fixed")
      == refusal("line 1 of the areas: its page isn't one of those that were given")
    expect read_file("fixed/review.html") is none
  })
}

test "a second list of areas is refused, and doesn't replace the first" with scenarios {
  with_tool(() => {
    write_file("none.txt", "")
    result = run_command("fix solid.png -a solid.txt --areas none.txt -o out")
    expect result.exit_code == 2 and result.stderr.contains("was given twice")
    expect read_file_bytes("out/pages/solid.png") is none
  })
}

test "the command line is checked before any page is read" with scenarios {
  with_tool(() => {
    for name in ["memo.png", "a/memo.png", "b/memo.png", "two.txt"] { write_file(name, "") }
    write_file("one.txt", "hide 10 10 40 20 memo.png\n")
    (command, message) = each(
      ("check a/memo.png b/memo.png", "two pages are named memo.png"),
      ("fix memo.png --areas one.txt --areas two.txt --out fixed", "was given twice"),
      ("check memo.png --thickness 256", "255"),
      ("fix memo.png", "needed"),
    )
    result = run_command(command)
    expect result.exit_code == 2 and result.stdout == "" and result.stderr.contains(message)
  })
}

test "a listed page's name has no folder, and no comment after it" with scenarios {
  with_tool(() => {
    for name in ["memo.png", "a/memo.png"] { write_file(name, "") }
    (command, name) = each(
      ("check a/memo.png --areas list.txt", "a/memo.png"),
      ("fix memo.png --areas list.txt --out fixed", "memo.png # the source"),
    )
    write_file("list.txt", "hide 10 10 40 20 {name}\n")
    expect run_command(command)
      == refusal("line 1 of the areas: its page isn't one of those that were given")
  })
}

test "a fraction is refused under its line's number, in a list from Windows" with scenarios {
  with_tool(() => {
    write_file("page 1.png", "")
    write_file(
      "list.txt",
      "\u{feff}# note\r\n\r\n  hide 10 10 40 20 page 1.png\r\nkeep 5 5 1.5 9 page 1.png\r\n",
    )
    expect run_command("check 'page 1.png' --areas list.txt") == refusal(
      "line 4 of the areas: X, Y, WIDTH and HEIGHT must be whole numbers of pixels, and the last two can't be 0"
    )
  })
}

test "a gray line is refused as a hide line is, and a mistaken one is told all three words"
    with scenarios {
  with_tool(() => {
    write_file("memo.png", "")
    (line, message) = each(
      ("gray 10 10 40 20 memo.png", "memo.png: it isn't a PNG or JPEG file"),
      ("gray 10 10 40 20 other.png", "its page isn't one of those that were given"),
      ("gray 10 10 0 20 memo.png", "must be whole numbers of pixels"),
      ("gray 20 20 81 12 solid.png", "the area doesn't fit on its page"),
      ("grey 10 10 40 20 memo.png", "expected `hide`, `gray` or `keep`"),
    )
    write_file("list.txt", "{line}\n")
    result = run_command("{each("check", "fix --out fixed")} solid.png memo.png --areas list.txt")
    expect result.exit_code == 2 and result.stdout == "" and result.stderr.contains(message)
    expect read_file("fixed/review.html") is none
  })
}

test "a line that follows a pasted line break is read" with scenarios {
  with_tool(() => {
    write_file("memo.png", "")
    (list, message) = each(
      ("# the source\u{2028}hide 10 10 40 20 other.png\n", "line 2 of the areas: its page isn't"),
      ("# the source\u{b}gray 10 10 0 20 memo.png\n", "line 2 of the areas: X, Y, WIDTH and"),
      ("# one\u{2029}# two\u{85}hdie 10 10 40 20 memo.png\n", "line 3 of the areas: expected"),
      ("hide 10 10 40 20 memo.png\u{2028}keep 0 0 5 5 memo.png\n", "it isn't a PNG or JPEG file"),
      ("# page one\u{c}hide 10 10 40 20 other.png\n", "line 2 of the areas: its page isn't"),
    )
    write_file("list.txt", list)
    result = run_command("{each("check", "fix --out fixed")} memo.png --areas list.txt")
    expect result.exit_code == 2 and result.stdout == "" and result.stderr.contains(message)
  })
}

// Its only frame has a box over a word, and its separate still image has the word bare.
fn animated_file() -> List<u8> {
  still = with_chunk(inked_file([rect(30, 22, 2, 8)]), "acTL", [0, 0, 0, 1, 0, 0, 0, 0])
  frame = split(inked_file([bar])).0[1].body.list()
  var file = still[..still.size - 12].list()
  size_and_place = [u32(0), 100, 60, 0, 0].list().flat_map(number => number.be_bytes().list())
  add_chunk(edit file, "fcTL", concat([size_and_place, [0, 1, 0, 1, 0, 0]]))
  add_chunk(edit file, "fdAT", concat([[0, 0, 0, 1], frame]))
  add_chunk(edit file, "IEND", "")
  file
}

test "an animation is refused, and nothing is written" with scenarios {
  with_tool(() => {
    write_file("movie.png", animated_file())
    expect run_command(each("check solid.png movie.png", "fix solid.png movie.png -o out"))
      == refusal("movie.png: the PNG file is animated, so save the frame that you want by itself")
    expect read_file_bytes("out/pages/solid.png") is none and read_file("out/review.html") is none
  })
}

test "a PDF is refused whatever its name, with the advice to export its pages" with scenarios {
  with_tool(() => {
    name = each("report.pdf", "scan.jpg", "scan.png")
    write_file(name, concat([each("", "\r\n"), pdf_file]))
    expect run_command(each("check {name}", "fix {name} --out fixed"))
      == refusal("{name}: it's a PDF, so export its pages as images first")
    expect read_file("fixed/review.html") is none
  })
}

test "a page that only speaks of a PDF is read" with scenarios {
  with_tool(() => {
    write_file("page.pdf", with_chunk(bar_file(0), "tEXt", pdf_file))
    expect run_command("fix page.pdf -o out").exit_code == 0
    expect read_file_bytes("out/pages/page.pdf") == bar_file(0)
  })
}
