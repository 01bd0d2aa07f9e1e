// Fills in the light gaps of a stroke. The search only finds what's dark, but a gap may be a letter
// showing through, so it has to be inspected and painted as part of the cover.
import ./geometry { Rect, bounds_of, holds_all, rect }
import ./runs { connected_shapes, joined_across, runs_of, stacked, without }
import ./strokes { Thickness }

pub fn letter_size(thickness: Thickness) -> Int { 2 * thickness }

// The gaps between a stroke's rows that are too low to hold a line of print.
fn slots(runs: [Rect], thickness: Thickness) -> List<Rect> {
  bounds = bounds_of(runs)
  var found = List<Rect>(), dark_until: List<Int?> = List.filled(bounds.width(), none)
  for run in runs {
    for x in run.left..run.right {
      if dark_until[x - bounds.left] is some(top) and 0 < run.top - top < thickness {
        found.push(rect(x, top, 1, run.top - top))
      }

      dark_until[x - bounds.left] = run.bottom
    }
  }

  found
}

// The pieces that are missing from a stroke's corners and ends. A piece that's wider or taller than
// `largest` is a step in its outline, as where two lines of different lengths are blacked out.
fn bites(runs: [Rect], largest: Int) -> List<Rect> {
  by_row = runs.group_by(run => run.top)
  left_walls = stacked(runs.map(run => Rect { ..run, right: run.left + 1 }))
  right_walls = stacked(runs.map(run => Rect { ..run, left: run.right - 1 }))
  var found = List<Rect>()
  for (walls, faces_left) in [(left_walls, true), (right_walls, false)] {
    for wall in walls.filter(wall => wall.height() <= largest) {
      for y in [wall.top - 1, wall.bottom] {
        row = by_row.get(y) else continue
        ledge = row.first_where(run => run.left <= wall.left < run.right) else continue
        (left, right) = if faces_left { (ledge.left, wall.left) } else { (wall.right, ledge.right) }
        if 0 < right - left <= largest { found.push(Rect { ..wall, left, right }) }
      }
    }
  }

  found
}

// What a stroke encloses. An opening with room for several lines of print each way is the page
// itself, inside a frame or a scanner's border.
pub fn windows(runs: [Rect], kept: [Rect], thickness: Thickness) -> List<Rect> {
  bounds = bounds_of(runs)
  connected_shapes(without(runs_of([bounds]), runs), corners_touch: false)
    .filter(gap => {
      window = bounds_of(gap)
      is_enclosed = bounds.left < window.left
        and window.right < bounds.right
        and bounds.top < window.top
        and window.bottom < bounds.bottom
      is_enclosed
        and min(window.width(), window.height()) <= 8 * thickness
        and not kept.any(area => area.contains(window))
    })
    .flatten()
}

pub fn with_cracks_filled(stroke: [Rect], thickness: Thickness) -> List<Rect> {
  runs = joined_across(stroke, letter_size(thickness))
  runs_of(runs + slots(runs, thickness))
}

// Returns the runs of the whole cover. A window that's within one of `kept` is left open.
pub fn with_gaps_filled(stroke: [Rect], kept: [Rect], thickness: Thickness) -> List<Rect> {
  claim holds_all(result, stroke)

  var runs = with_cracks_filled(stroke, thickness)
  runs = runs_of(runs + bites(runs, letter_size(thickness)))
  runs_of(runs + windows(runs, kept, thickness))
}

// Adds a box over each bite that a final cover's boxes leave between them, or the fixed page
// wouldn't pass the check.
pub fn with_bites_filled(boxes: [Rect], thickness: Thickness) -> List<Rect> {
  claim result.size >= boxes.size and every at in 0..boxes.size { result[at] == boxes[at] }

  var whole = boxes.list()
  loop {
    // Filling every step of a staircase at once would only move it outward.
    var added = List<Rect>()
    for bite in bites(runs_of(whole), letter_size(thickness)) {
      if not added.any(other => other.touches(bite)) { added.push(bite) }
    }

    if added.is_empty() { return whole }
    whole.append(added)
  }
}
