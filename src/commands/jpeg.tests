// JPEG pages.
import server/scenarios { CommandResult, read_file, read_file_bytes, run_command, write_file }
import ../geometry { rect }
import ../jpeg/making { gray_jpeg, jfif, orientation_note, segment }
import ../main { bar_file, refusal, saved_text, white_file, with_chunk, with_tool }

const jpeg_fault =
  "DOUBTFUL: the page is stored as JPEG, which can hold detail that decoding doesn't show"

test "a blank JPEG doesn't pass, but the PNG that it's written as does" with scenarios {
  with_tool(() => {
    write_file("blank.jpeg", gray_jpeg(100, 60, [], jfif()))
    expect run_command("check blank.jpeg") == CommandResult {
      exit_code: 1,
      stdout: "blank.jpeg: no covers\n  {jpeg_fault}\nNot safe to publish: 1 of 1 page.\n",
    }

    result = run_command("fix blank.jpeg -o out")
    expect result.exit_code == 0 and result.stdout.contains(jpeg_fault)
    expect read_file_bytes("out/pages/blank.png") == white_file(100, 60, [])
    expect run_command("check out/pages/blank.png").exit_code == 0
    sheet = saved_text("out/review.html")
    expect sheet.contains("<h2>blank.jpeg") and sheet.contains(`src="pages/blank.png"`)
    expect sheet.contains("stored as JPEG")
  })
}

test "a sideways JPEG is reported, listed and written upright" with scenarios {
  with_tool(() => {
    write_file("photo.jpg", gray_jpeg(200, 100, [(rect(0, 0, 16, 8), 0)], orientation_note(6)))
    expect run_command("check photo.jpg") == CommandResult {
      exit_code: 1,
      stdout: """
        photo.jpg: 1 cover, 1 doubtful
          1. at 92 0 8 16, unlisted: DOUBTFUL: it's stored as JPEG
          DOUBTFUL: the file holds extra data, such as text or a thumbnail
          {jpeg_fault}
        Not safe to publish: 1 of 1 page.

        """,
    }

    write_file("list.txt", "hide 0 150 40 20 photo.jpg")
    expect run_command("fix photo.jpg -a list.txt -o out").exit_code == 0
    expect read_file_bytes("out/pages/photo.png")
      == white_file(100, 200, [(rect(92, 0, 8, 16), 0), (rect(0, 150, 40, 20), 0)])
    sheet = saved_text("out/review.html")
    expect sheet.count("Replaced: it") == 2 and not sheet.contains("Already solid")
  })
}

test "of a JPEG's notes, only the resolution reaches the fixed page" (words: List<u8>)
    with scenarios {
  with_tool(() => {
    notes = jfif(2, 118, 59) + segment(each(0xe1, 0xe2, 0xfe), concat(["Jane", words]))
    write_file("scan.jpg", concat([gray_jpeg(100, 60, [], notes), words]))
    expect run_command("fix scan.jpg -o out").exit_code == 0
    expect read_file_bytes("out/pages/scan.png")
      == with_chunk(white_file(100, 60, []), "pHYs", [0, 0, 46, 24, 0, 0, 23, 12, 1])
  })
}

test "a JPEG's last extension becomes .png, and a PNG keeps its name" with scenarios {
  with_tool(() => {
    (name, written) = each(
      ("a.b.JPG", "a.b.png"),
      ("scan", "scan.png"),
      ("scan.", "scan.png"),
      ("scan.png", "scan.png"),
      (".scan", ".scan.png"),
    )
    write_file(name, gray_jpeg(8, 8, []))
    write_file("other.jpg", bar_file(0))
    expect run_command("fix {name} other.jpg -o out").exit_code == 0
    expect read_file_bytes("out/pages/{written}") == white_file(8, 8, [])
    expect read_file_bytes("out/pages/other.jpg") == bar_file(0)
  })
}

test "two pages that would be written under one name are checked, but not fixed" with scenarios {
  with_tool(() => {
    write_file("scan.jpg", gray_jpeg(8, 8, []))
    write_file("scan.png", bar_file(0))
    result = run_command("check scan.jpg scan.png")
    expect result.exit_code == 1
    expect result.stdout.contains("scan.jpg: no covers") and result.stdout.contains("scan.png: 1 ")
    expect run_command("fix scan.jpg solid.png scan.png -o out")
      == refusal("scan.jpg and scan.png would both be written as scan.png")
    expect read_file_bytes("out/pages/scan.png") is none and read_file("out/review.html") is none
  })
}

test "a JPEG that can't be read is refused by name, and nothing is written" with scenarios {
  with_tool(() => {
    whole = gray_jpeg(100, 60, [])
    (file, reason) = each(
      (whole[..whole.size - 1].list(), "cut short"),
      (whole.replace([0xff, 0xc0], [0xff, 0xc9]), "unsupported"),
      (whole.replace([0xff, 0xdb], [0xff, 0xfe]), "damaged"),
      (whole.replace([0, 60, 0, 100], [255, 255, 255, 255]), "too large"),
    )
    write_file("bad.jpg", file)
    result = run_command(each("check solid.png bad.jpg", "fix solid.png bad.jpg -o out"))
    expect result.exit_code == 2 and result.stdout == ""
    expect result.stderr.starts_with("blackout: bad.jpg: ") and result.stderr.contains(reason)
    expect read_file_bytes("out/pages/solid.png") is none
  })
}
