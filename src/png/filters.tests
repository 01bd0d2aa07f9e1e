// As the standard words it.
fn plain_guess(filter: u8, a: Int, b: Int, c: Int) -> Int {
  p = a + b - c
  (pa, pb, pc) = ((p - a).abs(), (p - b).abs(), (p - c).abs())
  nearest = if pa <= pb and pa <= pc { a } else if pb <= pc { b } else { c }
  [0, a, b, (a + b) / 2, nearest][filter]
}

test "the quick Paeth guess is the standard's, ties included" {
  levels = [0, 1, 2, 3, 4, 5, 6, 7, 8, 127, 128, 253, 254, 255]
  for a in levels {
    for b in levels {
      for c in 0..256 {
        expect paeth(i32(a), i32(b), i32(c)) == plain_guess(4, a, b, c)
      }
    }
  }
}

test "each filter is undone for each size of pixel" (row: [u8; 48], above: [u8; 48]) {
  for filter in u8(0)..5 {
    for size in [1, 2, 3, 4, 6, 8] {
      var stored = List.filled_by(48, x => {
        (a, c) = if x < size { (u8(0), u8(0)) } else { (row[x - size], above[x - size]) }
        u8.wrap(row[x] - plain_guess(filter, a, above[x], c))
      })

      unfilter(filter, size, edit stored, above)
      expect stored == row
    }
  }
}

test "an unknown filter is refused" {
  var row = [u8(0)]
  expect unfilter(5, 1, edit row, [0]) fails :bad_pixels
}
