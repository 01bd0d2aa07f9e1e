// Finds the ink around each cover, which may be parts of the letters beneath it.
import ./flattening { fill }
import ./geometry { Rect, bounds_of, clipped, is_beside, is_covered, rect }
import ./page { Rows, sample_at }
import ./runs { add_runs, connected_shapes, without }
import ./strokes { Thickness }
import ./tones { covered }

// The rim is the band around a cover that holds a marker's soft edge. Ink that reaches it counts as
// touching the cover.
pub fn rim_width(thickness: Thickness) -> Int { thickness / 8 + 1 }

// A final cover's margin is for ink that's too faint to have been found.
pub fn with_margin(rects: [Rect], page: Rect, thickness: Thickness) -> List<Rect> {
  rects.map(area => area.grown(rim_width(thickness), page))
}

// How far ink is followed from a cover. It's about the size of a letter.
pub fn reach(thickness: Thickness) -> Int { 2 * thickness }

// A cover that's all of one color has no soft edge, so it has no rim, and print can come right up
// to it.
pub data Outline { shape: List<Rect>, is_solid: Bool }

// A connected piece of ink, from the rim's outermost pixel outward.
pub data Mark { runs: List<Rect>, is_touching: Bool }

pub data Surroundings { has_ink_in_rim: Bool, marks: List<Mark> }

// Where to look for one cover's ink. Each part of `rim` includes the part of the cover inside it.
data Zone { window: Rect, rim: List<Rect>, ink_below: u8, has_ink_in_rim: Bool }

// It leaves out the covers, and is 0 if that leaves nothing.
fn median_tone(tones: Rows, runs: [Rect]) -> Int {
  var counts = [0; 256]
  for run in runs {
    for tone in tones[run.top][run.left..run.right] { counts[tone] += 1 }
  }

  var remaining = counts[..covered].sum() / 2, median = 0
  while remaining > counts[median] {
    remaining -= counts[median]
    median += 1
  }

  median
}

// Ink is a fifth darker than the paper nearby, which may be shaded or unevenly lit. The paper's
// tone is the median of one row in `step`, but a kept photo beside the cover can't darken it.
fn ink_threshold(tones: Rows, cover: Rect, window: Rect, kept: [Rect], step: Int = 2) -> u8 {
  rows = List.filled_by(window.height().ceil_div(step), at => {
    rect(window.left, window.top + step * at, window.width(), 1)
  })

  var paper = median_tone(tones, rows)
  photos = clipped(kept.filter(area => not area.contains(cover)), window)
  if not photos.is_empty() {
    paper = max(paper, median_tone(tones, without(rows, photos)))
  }

  u8(paper * 4 / 5)
}

simd fn has_ink(tones: Rows, area: Rect, ink_below: u8) -> Bool {
  claim result or every y in area.top..area.bottom {
    every x in area.left..area.right { sample_at(tones, x, y) >= ink_below }
  }

  var darkest = covered
  for row in tones[area.top..area.bottom] {
    for tone in row[area.left..area.right] { darkest = min(darkest, tone) }
  }

  darkest < ink_below
}

simd fn ink_runs(tones: Rows, window: Rect, ink_below: u8) -> List<Rect> {
  var runs = List<Rect>(), mask = List.filled(window.width(), u8(0))
  for y in window.top..window.bottom {
    row = tones[y][window.left..][..mask.size]
    for x in 0..mask.size {
      mask[x] = if row[x] < ink_below { 1 } else { 0 }
    }

    add_runs(edit runs, mask, window.left, y)
  }

  runs
}

fn marks_in(tones: Rows, zone: Zone) -> List<Mark> {
  window = zone.window

  // For each row of the window, the parts of this cover's rim that ink there could touch.
  var beside: List<List<Rect>> = List.filled(window.height(), [])
  for part in zone.rim {
    near = part.grown(1, window)
    for y in near.top..near.bottom { beside[y - window.top].push(near) }
  }

  connected_shapes(ink_runs(tones, window, zone.ink_below)).map(runs => {
    is_touching = runs.any(run => beside[run.top - window.top].any(near => near.overlaps(run)))
    Mark { runs, is_touching }
  })
}

// Returns what's around each cover. All of them are first taken off the page, and then their rims,
// so that one cover isn't taken for ink that sticks out of the next.
pub fn surroundings_of(
  take tones: Rows,
  page: Rect,
  outlines: [Outline],
  thickness: Thickness,
  kept: [Rect] = [],
) -> List<Surroundings> {
  for outline in outlines { fill(edit tones, outline.shape, covered) }
  zones = outlines.map(outline => {
    bounds = bounds_of(outline.shape)

    // The extra pixel shows whether ink goes on beyond the reach.
    window = bounds.grown(reach(thickness) + 1, page)
    width = if outline.is_solid { 0 } else { rim_width(thickness) }
    rim = outline.shape.map(part => part.grown(width, page))
    ink_below = ink_threshold(tones, bounds, window, kept)
    Zone {
      window,
      rim,
      ink_below,
      has_ink_in_rim: rim.any(part => has_ink(tones, part, ink_below)),
    }
  })

  // Ink in a rim's outermost pixel stays, and is followed as a tip. The margin alone would end
  // right at that ink, and leave its faint fringe showing.
  for outline in outlines {
    if outline.is_solid { continue }
    fill(edit tones, outline.shape.map(part => part.grown(rim_width(thickness) - 1, page)), covered)
  }

  zones.map(zone => Surroundings {
    has_ink_in_rim: zone.has_ink_in_rim,
    marks: marks_in(tones, zone),
  })
}

// The paper is judged by every row here, since a final cover may leave only one.
pub fn final_threshold(
  tones: Rows,
  page: Rect,
  boxes: [Rect],
  thickness: Thickness,
  kept: [Rect],
) -> u8 {
  bounds = bounds_of(boxes)
  ink_threshold(tones, bounds, bounds.grown(reach(thickness) + 1, page), kept, step: 1)
}

// Whether there's ink right against any of the boxes, even at a corner. The covers have to have
// been taken off the page.
pub fn is_touched(tones: Rows, page: Rect, boxes: [Rect], ink_below: u8) -> Bool {
  claim result or every x: Int, y: Int {
    if is_covered([page], x, y) and is_beside(boxes, x, y) { sample_at(tones, x, y) >= ink_below }
  }

  boxes.any(box => has_ink(tones, box.grown(1, page), ink_below))
}
