import random
import ./drawing { draw, inked_page }
import ./gaps { with_gaps_filled }
import ./geometry { rect }
import ./page { Page }
import ./tones { tones_of }

fn stroke_bounds(page: Page) -> List<Rect> { find_strokes(tones_of(page), 8).map(bounds_of) }

// Tries every square, a pixel at a time.
fn plain_thick_pixels(tones: Rows, side: Int) -> Set<(Int, Int)> {
  var pixels = Set<(Int, Int)>()
  for top in 0..=tones.size - side {
    for left in 0..=tones[0].size - side {
      columns = List.filled_by(side, x => List.filled_by(side, y => tones[top + y][left + x] < 100))
      sides_are_dark = [0, side - 1].all(x => {
        columns[x][0] and columns[x][side - 1] and columns[x].count(is_dark => is_dark) >= side / 2
      })

      if sides_are_dark and 8 * columns.flatten().count(is_dark => is_dark) >= 7 * side * side {
        for at in 0..side * side { pixels.add((left + at % side, top + at / side)) }
      }
    }
  }

  pixels
}

type Side = Int where 1 <= it <= 40

test "the sliding band finds what trying every square does" (width: Side, height: Side, seed: u16) {
  var rng = random.new(seed), pixels = Set<(Int, Int)>()
  (side, light) = (rng.between(4, 7), 0.25 * rng.float())
  tones = List.filled_by(height.ceil_div(2), _ => {
    List.filled_by(width, _ => if rng.chance(light) { u8(100) } else { 99 })
  })

  for run in thick_runs(tones, 100, side) {
    for x in run.left..run.right { pixels.add((x, run.top)) }
  }

  expect pixels == plain_thick_pixels(tones, side)
}

test "bars are found exactly, upright or at the page's edge" {
  bars = [rect(0, 0, 16, 8), rect(50, 5, 9, 40), rect(60, 52, 40, 8)]
  expect stroke_bounds(inked_page(100, 60, bars)) == bars
}

test "print, ruled lines, small bullets and pale shading aren't strokes" {
  var page = inked_page(100, 80, List.filled_by(16, at => rect(5 * at, 5, 3, 14)))
  draw(edit page.planes[0], rect(0, 25, 100, 7), 0)
  draw(edit page.planes[0], rect(5, 40, 11, 11), 0)
  draw(edit page.planes[0], rect(30, 40, 60, 12), 180)
  expect stroke_bounds(page) == []
}

test "a stroke on a Letter page of 300 dpi counts from 32 pixels long" {
  page = inked_page(100, 60, [rect(5, 5, 31, 31), rect(50, 5, 32, 21)])
  thickness = default_thickness(rect(0, 0, 2550, 3300))
  expect find_strokes(tones_of(page), thickness).map(bounds_of) == [rect(50, 5, 32, 21)]
}

test "a marker that's gray and full of pinholes is still one stroke" {
  var page = inked_page(100, 40, [])
  draw(edit page.planes[0], rect(10, 10, 80, 14), 110)
  for at in 0..26 { page.planes[0].rows[10 + at * 5 % 14][11 + 3 * at] = 255 }
  expect stroke_bounds(page) == [rect(10, 10, 80, 14)]
}

test "a light letter in a stroke is part of it" {
  var page = inked_page(100, 60, [rect(10, 10, 80, 30)])
  draw(edit page.planes[0], rect(40, 19, 10, 12), 235)
  strokes = find_strokes(tones_of(page), 8).map(stroke => with_gaps_filled(stroke, [], 8))
  expect strokes == [List.filled_by(30, y => rect(10, 10 + y, 80, 1))]
}

test "the thickest setting doesn't overflow a column's count" {
  tones = tones_of(inked_page(520, 300, [rect(0, 0, 515, 290)]))
  expect find_strokes(tones, 255).map(bounds_of) == [rect(0, 0, 515, 290)]
}

test "a bar is a stroke just when it's one and a half times the thickness long" (
  thickness: Thickness,
  is_upright: Bool,
  seed: u32,
) {
  var rng = random.new(seed)
  shortest = (3 * thickness).ceil_div(2)
  for length in [shortest - 1, shortest, rng.between(thickness, 2 * thickness + 1)] {
    (x, y, breadth) = (rng.below(9), rng.below(9), rng.between(thickness, length))
    bar = if is_upright { rect(x, y, breadth, length) } else { rect(x, y, length, breadth) }
    page = inked_page(bar.right + 20, bar.bottom + 20, [bar])
    found = find_strokes(tones_of(page), thickness).map(bounds_of)
    expect if length >= shortest { found == [bar] } else { found.is_empty() }
  }
}

type PageSide = Int where 1 <= it <= 50_000

test "the default thickness follows a page's longer side, until it's twice as high as it's wide" (
  width: PageSide,
  other: PageSide,
) {
  for height in [other, 2 * width - 1, 2 * width, 2 * width + other] {
    longer = if height > 2 * width { 2 * width } else { max(width, height) }
    expect default_thickness(rect(0, 0, width, height)) == longer.ceil_div(160).clamp(6, 255)
  }
}

expect default_thickness(rect(0, 0, 1170, 12_000)) == 15
expect default_thickness(rect(0, 0, 12_000, 1170)) == 75
