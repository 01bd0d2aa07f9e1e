// Makes a page's planes from a JPEG's coefficients.
import ../page { Plane, Rows }
import ./cosines { samples_of }
import ./frame { Frame }
import ./scans { Layer }
import ./segments { Problem }

// The samples that are stored past the page's edges go no further than this.
fn visible_samples(frame: Frame, layer: Layer) -> Rows {
  steps = layer.steps else fail Problem.cut_short
  (width, height) = frame.samples(layer.component)
  var rows = List.filled(height, List.filled(width, u8(0)))
  for top in 0..height by 8 {
    for left in 0..width by 8 {
      samples = samples_of(layer.blocks[top / 8][left / 8], steps)
      count = min(8, width - left)
      for y in top..min(top + 8, height) {
        rows[y][left..left + count].copy_from(samples[y - top][..count])
      }
    }
  }

  rows
}

// The second nearest sample to a pixel. At an edge, or at full resolution, it's the nearest again.
inline fn neighbor(pixel: Int, scale: Int, count: Int) -> Int {
  if scale == 1 { pixel } else { (pixel / 2 + 2 * (pixel % 2) - 1).clamp(0, count - 1) }
}

// Each pixel takes three parts of its nearest sample and one of the next, each way. As in libjpeg,
// halves are rounded up and down in turn.
simd fn enlarged(frame: Frame, samples: Rows, scale: (Int, Int)) -> Rows {
  var rows = List.filled(frame.height, List.filled(frame.width, u8(0)))
  var sums = List.filled(samples[0].size, u16(0))
  for y, edit row in rows {
    (near, far) = (samples[y / scale.1][..], samples[neighbor(y, scale.1, samples.size)][..])
    for x in 0..sums.size { sums[x] = 3 * u16(near[x]) + far[x] }
    if scale.0 == 1 {
      for x in 0..row.size { row[x] = u8((sums[x] + 1 + u16(y % 2)) / 4) }
      continue
    }

    rounding: [u16; 2] = if scale.1 == 1 { [4, 8] } else { [8, 7] }
    for x in 0..row.size {
      row[x] = u8((3 * sums[x / 2] + sums[neighbor(x, 2, sums.size)] + rounding[x % 2]) / 16)
    }
  }

  rows
}

fn full_size_rows(frame: Frame, layer: Layer) -> Rows {
  (samples, scale) = (visible_samples(frame, layer), frame.scale(layer.component))
  if scale == (1, 1) { samples } else { enlarged(frame, samples, scale) }
}

// `shift` is in 65,536ths of a level.
inline fn tinted(luma: u8, shift: i32) -> u8 { u8((luma + ((shift + 32_768) >> 16)).clamp(0, 255)) }

// Turns Y, Cb and Cr into red, green and blue, by JFIF's formula.
simd fn convert_row(edit first: [u8], edit second: [u8], edit third: [u8]) {
  require second.size == first.size, third.size == first.size

  for x in 0..first.size {
    (luma, blueness, redness) = (first[x], i32(second[x]) - 128, i32(third[x]) - 128)
    first[x] = tinted(luma, 91_881 * redness)
    second[x] = tinted(luma, -22_554 * blueness - 46_802 * redness)
    third[x] = tinted(luma, 116_130 * blueness)
  }
}

pub fn planes_of(frame: Frame, layers: [Layer], is_rgb: Bool) -> List<Plane> {
  if layers is [gray] {
    return [Plane { channel: :gray, rows: full_size_rows(frame, gray) }]
  }

  var red = full_size_rows(frame, layers[0])
  var green = full_size_rows(frame, layers[1])
  var blue = full_size_rows(frame, layers[2])
  if not is_rgb {
    for y in 0..frame.height { convert_row(edit red[y], edit green[y], edit blue[y]) }
  }

  [
    Plane { channel: :red, rows: red },
    Plane { channel: :green, rows: green },
    Plane { channel: :blue, rows: blue },
  ]
}
