// PNG stores each byte as its difference from a guess that's based on the pixels to its left and
// above.
import ./chunks { Problem }

inline fn paeth(left: i32, above: i32, corner: i32) -> i32 {
  // This picks the same neighbor as the standard's three distances do, in fewer steps.
  threshold = 3 * corner - (left + above)
  (low, high) = (min(left, above), max(left, above))
  middle = if high <= threshold { low } else { corner }
  if threshold <= low { high } else { middle }
}

// `n` is the bytes in a pixel. Each pixel waits for the last, which is kept in registers.
inline fn undo_guesses<n>(edit row: [u8], above: [u8], guess: fn(u8, u8, u8) -> u8) {
  require above.size == row.size

  var left = [u8(0); n], corner = [u8(0); n], at = 0
  while at + n <= row.size {
    for k in 0..n {
      left[k] = row[at + k] +% guess(left[k], above[at + k], corner[k])
      corner[k] = above[at + k]
      row[at + k] = left[k]
    }

    at += n
  }
}

simd fn undo<n>(filter: u8, edit row: [u8], above: [u8]) {
  require above.size == row.size

  match filter {
    0 => {}
    1 => undo_guesses<n>(edit row, above, (left, _, _) => left)
    2 => for x in 0..row.size { row[x] +%= above[x] }
    3 => undo_guesses<n>(edit row, above, (left, up, _) => u8((Int(left) + up) / 2))
    4 => undo_guesses<n>(edit row, above, (left, up, corner) => u8(paeth(left, up, corner)))
    else => fail Problem.bad_pixels
  }
}

pub fn unfilter(filter: u8, pixel_size: Int, edit row: [u8], above: [u8]) {
  match pixel_size {
    1 => undo<1>(filter, edit row, above)
    2 => undo<2>(filter, edit row, above)
    3 => undo<3>(filter, edit row, above)
    4 => undo<4>(filter, edit row, above)
    6 => undo<6>(filter, edit row, above)
    8 => undo<8>(filter, edit row, above)
    else => panic("PNG has no pixel of that size")
  }
}
