// The PDF that `fix --pdf` writes.
import server/scenarios { check_all_or_nothing, read_file_bytes, run_command, write_file }
import ../geometry { rect }
import ../jpeg/making { gray_jpeg, jfif, orientation_note }
import ../main { bar, bar_file, inked_file, pdf_file, saved, saved_text, white_file, with_tool }
import ../pdf/writing { write_pdf }

fn sheet_sizes(pdf_bytes: [u8]) -> List<Text> {
  pdf_bytes.utf8_lossy().split_text("/MediaBox [0 0 ").list()[1..].map(rest => rest.cut(']').0)
}

test "the PDF has a sheet for each page, in the order given" with scenarios {
  with_tool(() => {
    write_file("c.jpg", gray_jpeg(255, 330, [], jfif(1, 300, 300)))
    write_file("a.jpg", gray_jpeg(400, 300, [], jfif(1, 72, 72)))
    write_file("b.png", white_file(117, 3600, []))
    write_file("d.jpg", gray_jpeg(200, 200, [], jfif(1, 100, 200) + orientation_note(8)))
    expect run_command("fix c.jpg a.jpg b.png d.jpg --pdf --out fixed").exit_code == 0
    expect sheet_sizes(saved("fixed/document.pdf"))
      == ["61.2 79.2", "816 612", "468 14400", "72 144"]
  })
}

test "--pdf adds a PDF of the fixed pages, and points to it, and changes nothing else"
    with scenarios {
  with_tool(() => {
    write_file("line.png", inked_file(each([bar].list(), [bar, rect(30, 0, 1, 60)])))
    plain = run_command("fix line.png faint.png -o plain")
    result = run_command("fix line.png faint.png --pdf -o out")
    pointer = "Wrote them as one PDF too: out/document.pdf\n"
    expect result.exit_code == plain.exit_code and result.stdout.contains(pointer)
    expect result.stdout.replace(pointer, "") == plain.stdout.replace("plain/", "out/")

    files = [saved("plain/pages/line.png"), saved("plain/pages/faint.png")]
    expect [saved("out/pages/line.png"), saved("out/pages/faint.png")] == files
    var expected = List<u8>()
    write_pdf(files, piece => expected.extend(piece))
    expect saved("out/document.pdf") == expected and read_file_bytes("plain/document.pdf") is none
    expect saved_text("out/review.html").contains("href='document.pdf'")
    expect not saved_text("plain/review.html").contains("document.pdf")
  })
}

test "the PDF is the same whatever was hidden, and whatever the files were called" with scenarios {
  with_tool(() => {
    write_file("Jane.png", concat([bar_file(each(2, 120), each(24, 60)), "Doe"]))
    _ = run_command("fix faint.png --pdf -o first")
    _ = run_command("fix Jane.png --pdf -o second")
    expect saved("first/document.pdf") == saved("second/document.pdf")
  })
}

test "no PDF is written if anything is refused, and check has no --pdf" with scenarios {
  with_tool(() => {
    write_file("report.pdf", pdf_file)
    write_file("empty.jpg", "")
    write_file("list.txt", "hide 10 10 40 20 empty.png\n")
    (command, reason) = each(
      ("fix report.pdf --pdf --out fixed", "export"),
      ("fix solid.png empty.jpg --pdf --out fixed", "empty.jpg"),
      ("fix empty.jpg --areas list.txt --pdf --out fixed", "given"),
      ("check solid.png --pdf", "--pdf"),
    )
    result = run_command(command)
    expect result.exit_code == 2 and result.stdout == "" and result.stderr.contains(reason)
    expect read_file_bytes("fixed/document.pdf") is none
  })
}

test "whatever fails, there's a whole PDF with its pages, or nothing" with scenarios {
  with_tool(() => {
    write_file("scan.jpg", gray_jpeg(24, 16, []))
    check_all_or_nothing("fix solid.png scan.jpg --pdf -o out")
  })
}
