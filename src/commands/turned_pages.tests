// PNGs that only their EXIF data turns upright.
import server/scenarios { read_file_bytes, run_command, write_file }
import ../drawing { patched_page }
import ../geometry { Rect, rect }
import ../main { inked_file, png_of, refusal, with_chunk, with_tool }
import ../report

test "an area is refused on a photo that viewers show upside down" with scenarios {
  with_tool(() => {
    upside_down = concat(["MM", [0, 42, 0, 0, 0, 8, 0, 1], [1, 18, 0, 3, 0, 0, 0, 1, 0, 3, 0, 0]])
    write_file("photo.png", with_chunk(inked_file([rect(85, 45, 3, 9)]), "eXIf", upside_down))
    write_file("list.txt", "hide 10 5 8 12 photo.png")
    expect run_command("fix photo.png -a list.txt -o out") == refusal(
      "line 1 of the areas: only some viewers turn its page as its EXIF data asks, so save the page upright first"
    )
    expect read_file_bytes("out/pages/photo.png") is none
  })
}

type Orientation = Int where 1 <= it <= 8

fn exif_number(number: Int, size: Int, is_big_endian: Bool) -> List<u8> {
  bytes = u32(number).le_bytes().first_items(size).list()
  if is_big_endian { bytes.reversed() } else { bytes }
}

// The tags before and after the orientation's hold `other`. Each number is `size` bytes long.
fn exif(orientation: Orientation, other: Orientation, size: Int, is_big_endian: Bool) -> List<u8> {
  var fields: List<(Int, Int)> = [(42, 2), (12, 4), (0, 4), (3, 2)]
  for (tag, number) in [(0x106, other), (0x112, orientation), (0x128, other)] {
    fields.append([(tag, 2), (if size == 2 { 3 } else { 4 }, 2), (1, 4), (number, size)])
    fields.push((0, 4 - size))
  }

  numbers = fields.flat_map(((number, length)) => exif_number(number, length, is_big_endian))
  concat([if is_big_endian { "MM" } else { "II" }, numbers, [0, 0, 0, 0]])
}

// Where a viewer that follows EXIF shows a part of a page of 100 by 60 pixels.
fn as_shown(stored: Rect, orientation: Orientation) -> Rect {
  x = if orientation is 2 | 3 | 7 | 8 { 100 - stored.right } else { stored.left }
  y = if orientation is 3 | 4 | 6 | 7 { 60 - stored.bottom } else { stored.top }
  (width, height) = (stored.width(), stored.height())
  if orientation >= 5 { rect(y, x, height, width) } else { rect(x, y, width, height) }
}

test "a name that's listed where any viewer shows it is covered, or nothing is written" (
  orientation: Orientation,
  other: Orientation,
  is_big_endian: Bool,
  is_long: Bool,
  has_prefix: Bool,
) with scenarios {
  with_tool(() => {
    name = rect(44, 8, 3, 9)
    page = patched_page([(name, 90)], 100, 60, paper: 235)
    tags = exif(orientation, other, if is_long { 4 } else { 2 }, is_big_endian)
    body = concat([if has_prefix { "Exif\0\0" } else { "" }, tags])
    write_file("photo.png", with_chunk(png_of(page), "eXIf", body))
    for at, measured in [name, as_shown(name, orientation)] {
      write_file("list.txt", "hide {report.position(measured)} photo.png")
      result = run_command("fix photo.png -a list.txt -o out{at}")
      match read_file_bytes("out{at}/pages/photo.png") {
        some(file) => expect file == inked_file([name]) and result.exit_code == 0
        none => expect orientation != 1 and result.exit_code == 2
      }
    }

    // With no area to misplace, it can always be fixed.
    expect run_command("fix photo.png -o unlisted").exit_code == 0
  })
}
