// Finds the dark strokes and boxes on a page. What tells them from print is that a square as thick
// as the thinnest cover fits inside them, with room for the pinholes that a marker leaves.
import ./geometry { Rect, bounds_of }
import ./page { Rows }
import ./runs { add_runs, connected_shapes, without }
import ./tones { paper_tone }

// The thickness of the thinnest cover, in pixels. It's also the scale for every other distance.
// A column's count of dark pixels has to fit in a byte.
pub type Thickness = Int where 4 <= it <= 255

// About 1.8 mm on a whole sheet of A4 or Letter, at any resolution. A scrolling screenshot or a
// receipt is longer than a sheet, but its print is no larger.
pub fn default_thickness(page: Rect) -> Thickness {
  // However long a page is, the search never asks for more than an eightieth of its width.
  claim result <= max(page.width().ceil_div(80), 6)

  height = min(page.height(), 2 * page.width())
  max(page.width(), height).ceil_div(160).clamp(6, 255)
}

// Slides a band of `thickness` rows down the page. Each list has a byte for each column.
type Band {
  thickness: Thickness,
  dark_below: u8,
  dark_counts: List<u8>,  // in the band's rows
  posts: List<u8>,        // 1 if the column could be a square's left or right side
  rows_left: List<u8>,    // how many more rows are in a square that has been found
}

simd fn count_row(edit counts: [u8], row: [u8], dark_below: u8, step: u8) {
  require row.size == counts.size

  for x in 0..row.size {
    counts[x] +%= if row[x] < dark_below { step } else { 0 }
  }
}

fn Band.enter(edit self, row: [u8]) { count_row(edit @dark_counts, row, @dark_below, 1) }
fn Band.leave(edit self, row: [u8]) { count_row(edit @dark_counts, row, @dark_below, u8.wrap(-1)) }

// Marks the columns where a square could start: its corners are dark, and so is half of each side.
// That rules out nearly all print, and stops a square from hanging over a cover's edge.
simd fn Band.mark_starts(edit self, top: [u8], bottom: [u8], edit starts: [u8]) {
  (dark_below, half) = (@dark_below, u8(@thickness / 2))
  counts = @dark_counts[..top.size]
  last_row = bottom[..top.size]
  edit posts = @posts[..top.size]
  for x in 0..top.size {
    posts[x] = if (max(top[x], last_row[x]) < dark_below) & (counts[x] >= half) { 1 } else { 0 }
  }

  (lefts, rights) = (posts[..starts.size], posts[@thickness - 1..][..starts.size])
  for x in 0..starts.size { starts[x] = lefts[x] & rights[x] }
}

// Keeps each square that starts in `starts` and is at least seven eighths dark.
fn Band.keep_dark_squares(edit self, starts: Rect) {
  side = @thickness
  var dark = @dark_counts[starts.left..starts.left + side - 1].sum(count => Int(count)), kept_to = 0
  for x in starts.left..starts.right {
    dark += @dark_counts[x + side - 1]
    if 8 * dark >= 7 * side * side {
      for column in max(x, kept_to)..x + side { @rows_left[column] = u8(side) }
      kept_to = x + side
    }

    dark -= @dark_counts[x]
  }
}

// Marks the pixels of the band's top row that are in a square, and counts that row off.
simd fn take_top_row(edit rows_left: [u8], edit mask: [u8]) {
  require mask.size == rows_left.size

  for x in 0..mask.size {
    mask[x] = min(rows_left[x], 1)
    rows_left[x] -= mask[x]
  }
}

// Returns the pixels that are in any dark square.
fn thick_runs(tones: Rows, dark_below: u8, thickness: Thickness) -> List<Rect> {
  zeros = List.filled(tones[0].size, u8(0))
  if min(zeros.size, tones.size) < thickness { return [] }
  var band = Band { thickness, dark_below, dark_counts: zeros, posts: zeros, rows_left: zeros }
  var starts = copy zeros[thickness - 1..], mask = copy zeros
  var runs = List<Rect>(), candidates = List<Rect>()
  for row in tones[..thickness - 1] { band.enter(row) }
  for y, row in tones {
    if tones.get(y + thickness - 1) is some(bottom) {
      band.enter(bottom)
      band.mark_starts(row, bottom, edit starts)
      candidates.clear()
      add_runs(edit candidates, starts, 0, y)
      for candidate in candidates { band.keep_dark_squares(candidate) }
      band.leave(row)
    }

    take_top_row(edit band.rows_left, edit mask)
    add_runs(edit runs, mask, 0, y)
  }

  runs
}

// All four neighbors have to be dark, or the gap under a serif would join it to the stroke.
simd fn fill_pinholes(edit filled: [u8], above: [u8], row: [u8], below: [u8]) {
  require above.size == row.size, below.size == row.size, filled.size == row.size

  for x in 1..row.size - 1 {
    lightest_neighbor = max(max(row[x - 1], row[x + 1]), max(above[x], below[x]))
    filled[x] = min(row[x], lightest_neighbor)
  }
}

// A black-and-white scanner renders a dark gray stroke as black with white dots, which are far more
// than a square has room for. The gaps in print are lines and not dots, so they stay.
fn without_pinholes(tones: Rows) -> Rows {
  var filled = copy tones
  for y in 1..tones.size - 1 {
    fill_pinholes(edit filled[y], tones[y - 1], tones[y], tones[y + 1])
  }

  filled
}

// A marker over an initial is barely longer than it's thick. Anything shorter is a blot.
fn is_long_enough(shape: Rect, thickness: Thickness) -> Bool {
  2 * max(shape.width(), shape.height()) >= 3 * thickness
}

// A cover's tones are below this.
pub fn dark_threshold(tones: Rows) -> u8 { u8(Int(paper_tone(tones)) * 3 / 5) }

// Returns each stroke as its runs. A kept photo is spared even if a listed area, which is dark in
// `tones`, sticks out of it.
pub fn find_strokes(
  tones: Rows,
  thickness: Thickness,
  listed: [Rect] = [],
  kept: [Rect] = [],
) -> List<List<Rect>> {
  thick = thick_runs(without_pinholes(tones), dark_threshold(tones), thickness)
  spared = connected_shapes(without(thick, listed)).filter(piece => {
    bounds = bounds_of(piece)
    kept.any(area => area.contains(bounds))
  })

  connected_shapes(without(thick, spared.flatten()))
    .filter(shape => is_long_enough(bounds_of(shape), thickness))
}
