// Scans three lines of real type, with a marker stroke over some words of the middle one. The ink
// of those words is tracked by itself, so what has to be hidden is known without any search.
import random
import ./drawing { filled_page }
import ./examination { examined, listed_as, reexamine }
import ./findings { Findings }
import ./geometry { Rect, bounds_of, rect }
import ./page { Page, Rows }
import ./png/reading { read_png }
import ./redaction { redact }
import ./strokes { Thickness, default_thickness }

// samples/make_words.py gives its layout.
const words_file: [u8] = embed "samples/words.png"
const words: Rows = read_png(words_file).page.planes[0].rows

// The paper before it's scanned, in pixels of 300 dpi.
const sheet_width = 1200
const sheet_height = 340
const middle_baseline = 180

// Each sample of a layer says how much of that pixel is inked, from 0 to 255.
data Sheet { visible: Rows, secret: Rows, marker: Rows }

fn blank(width: Int, height: Int) -> Rows { List.filled(height, List.filled(width, 0)) }

fn uniform(edit rng: random.Rng, low: F64, high: F64) -> F64 { low + (high - low) * rng.float() }

// Returns where the word's ink ends.
fn set_word(edit layer: Rows, face: Int, word: Int, left: Int, baseline: Int) -> Int {
  band = words[64 * word..][..64].map(row => row[320 * face..][..320].list())
  first = band.filter_map(row => row.find_where(ink => ink > 0)).min() else panic("it has ink")
  last = band.filter_map(row => row.find_last_where(ink => ink > 0)).max() else panic("it has ink")
  for y, row in band {
    for x, ink in row[first..=last] {
      edit sample = layer[baseline - 46 + y][left + x]
      sample = max(sample, ink)
    }
  }

  left + last + 1 - first
}

// The stroke is 2.3 to 3.5 mm thick and wavers, so the tall letters often stick out of it.
fn draw_marker(edit layer: Rows, left: Int, right: Int, edit rng: random.Rng) {
  (half, phase) = (uniform(edit rng, 13.5, 21.0), uniform(edit rng, 0.0, 6.3))
  middle = F64(middle_baseline) - uniform(edit rng, 10.0, 15.0)
  (start, end) = (left - rng.between(2, 6), right + rng.between(2, 6))
  for x in start..end {
    rounding = F64(max(4 - min(x - start, end - 1 - x), 0))
    center = middle + 2.0 * (phase + F64(x) / 70.0).sin()
    for y in middle_baseline - 45..middle_baseline + 20 {
      depth = half - rounding - (F64(y) - center).abs()
      layer[y][x] = u8((255.0 * (depth + 0.5)).to_int_clamped(0, 255))
    }
  }
}

fn typeset(line_pitch: Int, edit rng: random.Rng) -> Sheet {
  empty = blank(sheet_width, sheet_height)
  var sheet = Sheet { visible: empty, secret: empty, marker: empty }
  face = rng.below(4)
  for baseline in [middle_baseline - line_pitch, middle_baseline + line_pitch] {
    var left = rng.between(20, 120)
    while left < sheet_width - 330 {
      left = set_word(edit sheet.visible, face, rng.below(16), left, baseline) + 22
    }
  }

  start = set_word(edit sheet.visible, face, 10, 20, middle_baseline) + 26
  var end = start - 22
  for _ in 0..rng.between(1, 2) {
    end = set_word(edit sheet.secret, face, rng.below(16), end + 22, middle_baseline)
  }

  _ = set_word(edit sheet.visible, face, rng.below(16), end + 26, middle_baseline)
  draw_marker(edit sheet.marker, start, end, edit rng)
  sheet
}

// Turns a layer about its middle. Each pixel of the result is the mean of nine points on it.
fn resampled(layer: Rows, dpi: Int, angle: F64) -> Rows {
  (width, height) = (sheet_width * dpi / 300, sheet_height * dpi / 300)
  (cos, sin) = (angle.cos() * 100.0 / F64(dpi), angle.sin() * 100.0 / F64(dpi))
  var sums = List.filled(height, List.filled(width, 0))
  for row in 0..3 * height {
    down = F64(row) - 1.5 * F64(height)
    for column in 0..3 * width {
      across = F64(column) - 1.5 * F64(width)
      x = (F64(sheet_width / 2) + across * cos - down * sin).to_int_clamped(0, sheet_width - 1)
      y = (F64(sheet_height / 2) + across * sin + down * cos).to_int_clamped(0, sheet_height - 1)
      sums[row / 3][column / 3] += layer[y][x]
    }
  }

  sums.map(row => row.map(sum => u8(sum / 9)))
}

data Scan { page: Page, dpi: Int, ink: Sheet }

// The page is skewed by up to 3 degrees, unevenly lit and noisy, and the print shows through the
// marker.
fn scan(dpi: Int, line_pitch: Int, edit rng: random.Rng) -> Scan {
  (sheet, angle) = (typeset(line_pitch, edit rng), uniform(edit rng, -3.0, 3.0).to_radians())
  [visible, secret, marker] = [sheet.visible, sheet.secret, sheet.marker].map(
    layer => resampled(layer, dpi, angle)
  ) else panic("there are three")
  (paper, noise) = (uniform(edit rng, 215.0, 250.0), uniform(edit rng, 1.0, 6.0))
  (print_density, marker_density) = (uniform(edit rng, 0.7, 0.95), uniform(edit rng, 0.6, 0.95))
  var page = filled_page(visible[0].size, visible.size, [(:gray, 0)])
  for y in 0..page.height {
    for x in 0..page.width {
      tone = (paper - 15.0 * F64(x) / F64(page.width))
        * (1.0 - print_density * F64(max(visible[y][x], secret[y][x])) / 255.0)
        * (1.0 - marker_density * F64(marker[y][x]) / 255.0)
      page.planes[0].rows[y][x] = u8((tone + noise * rng.normal()).to_int_clamped(0, 255))
    }
  }

  Scan { page, dpi, ink: Sheet { visible, secret, marker } }
}

// It's the one that a whole sheet of A4 would get.
fn Scan.thickness(self) -> Thickness { default_thickness(rect(0, 0, 8 * @dpi, 117 * @dpi / 10)) }

fn inked_pixels(layer: Rows) -> List<Rect> {
  var pixels = List<Rect>()
  for y, row in layer {
    for x, ink in row {
      if ink > 0 { pixels.push(rect(x, y, 1, 1)) }
    }
  }

  pixels
}

fn is_under(findings: Findings, pixel: Rect) -> Bool {
  findings.covers.any(cover => cover.boxes.any(box => box.contains(pixel)))
}

table Resolution | dpi: Int {
  draft          | 100
  low            | 150
  middling       | 200
  high           | 300
}

// From single spacing to one and a half, in pixels of 300 dpi.
type LinePitch = Int where 58 <= it <= 85

// The stroke's bounds, as a person might measure them: a few pixels off on each side.
fn roughly_listed(given: Scan, edit rng: random.Rng) -> Rect {
  Rect { left, top, right, bottom } = bounds_of(inked_pixels(given.ink.marker))
  error = given.dpi / 50
  [a, b, c, d] = List.filled_by(4, _ => rng.between(-error, error)) else panic("there are four")
  Rect { left: left + a, top: top + b, right: right + c, bottom: bottom + d }
}

test "no trace of a covered word's ink is left on a scan" (
  seed: u32,
  resolution: Resolution,
  line_pitch: LinePitch,
) {
  set_time_limit(120s)
  var rng = random.new(seed)
  given = scan(resolution.dpi, line_pitch, edit rng)
  for areas in [List<Rect>(), [roughly_listed(given, edit rng)]] {
    findings = examined(given.page, listed_as(:hide, areas), given.thickness())
    fixed = redact(given.page, findings.covers).planes[0].rows
    expect findings.covers.size == 1 and not findings.is_safe()
    expect inked_pixels(given.ink.secret).filter(pixel => fixed[pixel.top][pixel.left] != 0) == []
  }
}

test "on a well-spaced scan no other word is touched, and the fixed page passes" (
  seed: u32,
  resolution: Resolution,
) {
  set_time_limit(120s)
  var rng = random.new(seed)
  given = scan(resolution.dpi, 85, edit rng)
  findings = examined(given.page, [], given.thickness())
  expect inked_pixels(given.ink.visible).filter(pixel => is_under(findings, pixel)) == []
  written = redact(given.page, findings.covers)
  expect examined(written, [], given.thickness()).is_safe()
  expect not reexamine(findings, written).covers.any(cover => cover.is_touched)

  // At a lower resolution, the corners of a skewed stroke's bounds come too near the other lines.
  listed = listed_as(:hide, [roughly_listed(given, edit rng)])
  fixed = redact(given.page, examined(given.page, listed, given.thickness()).covers)
  if resolution == :high { expect examined(fixed, listed, given.thickness()).is_safe() }
}

type Dithering = diffused | ordered

const bayer: [[Int; 4]; 4] = [[0, 8, 2, 10], [12, 4, 14, 6], [3, 11, 1, 9], [15, 7, 13, 5]]

// As a black-and-white scanner does, this whitens the paper and renders the other grays as dots.
fn dithered(take page: Page, dithering: Dithering) -> Page {
  var errors = List.filled(page.height + 1, List.filled(page.width + 2, 0))
  for y, edit row in page.planes[0].rows {
    for x, edit sample in row {
      tone = if sample > 170 { 255 } else { Int(sample) }
      wanted = match dithering {
        :diffused => tone + errors[y][x + 1] / 16
        :ordered => tone + 120 - 16 * bayer[y % 4][x % 4]
      }

      sample = if wanted > 127 { 255 } else { 0 }
      for (down, across, share) in [(0, 2, 7), (1, 0, 3), (1, 1, 5), (1, 2, 1)] {
        errors[y + down][x + across] += share * (wanted - sample)
      }
    }
  }

  page
}

test "a dithered scan loses every dot of a covered word, and no other word is touched" (
  seed: u32,
  resolution: Resolution,
  dithering: Dithering,
) {
  set_time_limit(120s)
  var rng = random.new(seed)
  given = scan(resolution.dpi, 85, edit rng)
  page = dithered(given.page, dithering)
  findings = examined(page, [], given.thickness())
  dots =
    inked_pixels(given.ink.secret).filter(pixel => page.planes[0].rows[pixel.top][pixel.left] == 0)
  expect not findings.is_safe()
  expect dots.filter(pixel => not is_under(findings, pixel)) == []
  expect inked_pixels(given.ink.visible).filter(pixel => is_under(findings, pixel)) == []
}
