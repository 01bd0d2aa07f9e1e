test "data that's cut short before the orientation doesn't ask for a turn" {
  body = concat(["MM", [0, 42, 0, 0, 0, 8, 0, 1], [1, 18, 0, 3, 0, 0, 0, 1, 0, 6]])
  expect asks_for_turn(body) and not asks_for_turn(body[..each(0..20)])
}

test "a JPEG's orientation is read in either byte order, and only from EXIF data" {
  big = concat(["MM", [0, 42, 0, 0, 0, 8, 0, 1], [1, 18, 0, 3, 0, 0, 0, 1, 0, 6]])
  little = concat(["II", [42, 0, 8, 0, 0, 0, 1, 0], [18, 1, 3, 0, 1, 0, 0, 0, 6, 0]])
  tiff = each(big, little)
  body = concat(["Exif\0\0", tiff])
  expect jpeg_orientation(body) == 6
  expect jpeg_orientation(body[..each(0..26)]) is none
  expect jpeg_orientation(concat(["http:/", tiff])) is none
  expect jpeg_orientation(concat(["Exif\0\0XX", tiff[2..]])) is none
}
