// Fills in the light gaps of a stroke. The search only finds what's dark, but a gap may be a letter
// showing through, so it has to be inspected and painted as part of the cover.
import ./geometry { Rect, bounds_of, clipped, rect }
import ./runs { connected_shapes, joined_across, runs_of, stacked, without }
import ./strokes { Thickness }

fn letter_size(thickness: Thickness) -> Int { 2 * thickness }

// The gaps between a stroke's rows that are too low to hold a line of print.
fn slots(runs: [Rect], thickness: Thickness) -> List<Rect> {
  bounds = bounds_of(runs)
  var found = List<Rect>(), dark_until: List<Int?> = List.filled(bounds.width(), none)
  for run in runs {
    for x in run.left..run.right {
      if dark_until[x - bounds.left] is some(top) and 0 < run.top - top < thickness {
        found.push(rect(x, top, 1, run.top - top))
      }

      dark_until[x - bounds.left] = run.bottom
    }
  }

  found
}

// The pieces that are missing from a stroke's corners and ends. A piece that's wider or taller than
// `largest` is a step in its outline, as where two lines of different lengths are blacked out.
fn bites(runs: [Rect], largest: Int) -> List<Rect> {
  by_row = runs.group_by(run => run.top)
  left_walls = stacked(runs.map(run => Rect { ..run, right: run.left + 1 }))
  right_walls = stacked(runs.map(run => Rect { ..run, left: run.right - 1 }))
  var found = List<Rect>()
  for (walls, faces_left) in [(left_walls, true), (right_walls, false)] {
    for wall in walls.filter(wall => wall.height() <= largest) {
      for y in [wall.top - 1, wall.bottom] {
        row = by_row.get(y) else continue
        ledge = row.first_where(run => run.left <= wall.left < run.right) else continue
        (left, right) = if faces_left { (ledge.left, wall.left) } else { (wall.right, ledge.right) }
        if 0 < right - left <= largest { found.push(Rect { ..wall, left, right }) }
      }
    }
  }

  found
}

// What a stroke encloses. An opening with room for several lines of print each way is the page
// itself, inside a frame or a scanner's border.
fn windows(runs: [Rect], kept: [Rect], thickness: Thickness) -> List<Rect> {
  bounds = bounds_of(runs)
  connected_shapes(without(runs_of([bounds]), runs), corners_touch: false)
    .filter(gap => {
      window = bounds_of(gap)
      is_enclosed = bounds.left < window.left
        and window.right < bounds.right
        and bounds.top < window.top
        and window.bottom < bounds.bottom
      is_enclosed
        and min(window.width(), window.height()) <= 8 * thickness
        and not kept.any(area => area.contains(window))
    })
    .flatten()
}

fn with_cracks_filled(stroke: [Rect], thickness: Thickness) -> List<Rect> {
  runs = joined_across(stroke, letter_size(thickness))
  runs_of(runs + slots(runs, thickness))
}

// Returns the runs of the whole cover. A window that's within one of `kept` is left open.
pub fn with_gaps_filled(stroke: [Rect], kept: [Rect], thickness: Thickness) -> List<Rect> {
  var runs = with_cracks_filled(stroke, thickness)
  runs = runs_of(runs + bites(runs, letter_size(thickness)))
  runs_of(runs + windows(runs, kept, thickness))
}

// The bounds of a gap, taken out to the edge of `area` on each side that has no wall.
fn with_mouths(gap: Rect, walls: [Rect], area: Rect) -> Rect {
  (x, y) = ((gap.left + gap.right) / 2, (gap.top + gap.bottom) / 2)
  [left, top, right, bottom] = [
    (gap.left - 1, y),
    (x, gap.top - 1),
    (gap.right, y),
    (x, gap.bottom),
  ].map(((column, row)) => walls.any(run => run.top == row and run.left <= column < run.right))
    else panic("there are four")
  Rect {
    left: if left { gap.left } else { area.left },
    top: if top { gap.top } else { area.top },
    right: if right { gap.right } else { area.right },
    bottom: if bottom { gap.bottom } else { area.bottom },
  }
}

// `walls` are the stroke's runs in `area` and a pixel beyond, which shows whether a gap goes on.
fn openings_in(area: Rect, walls: [Rect], thickness: Thickness) -> List<List<Rect>> {
  // A gap may lead out along a ragged edge or beside a shorter line, and still count as within.
  rows = without(runs_of([bounds_of(walls)]), walls).filter(run => {
    area.contains(run) or (run.is_within_width_of(area) and run.width() > letter_size(thickness))
  })

  connected_shapes(rows, corners_touch: false).filter_map(gap => {
    bounds = bounds_of(gap)
    has_room = bounds.height() >= thickness and gap.any(run => run.width() > letter_size(thickness))
    if not has_room or not area.contains(bounds) { return none }
    paper = without(runs_of([with_mouths(bounds, walls, area)]), walls)
    pieces = connected_shapes(paper, corners_touch: false)
    stacked(
      pieces.first_where(piece => piece.any(run => run.contains(gap[0]))) else panic("it's paper")
    )
  })
}

// The stroke's windows and notches that have room for a word, and are wholly within one of `kept`.
// A notch comes with the kept paper outside its mouth, or the margin would put a lid on it.
pub fn kept_openings(stroke: [Rect], kept: [Rect], thickness: Thickness) -> List<List<Rect>> {
  if stroke.is_empty() or kept.is_empty() { return [] }
  runs = with_cracks_filled(stroke, thickness)
  whole = runs_of(runs + windows(runs, kept, thickness))

  // A crack that's kept may be the narrow end of an opening, but one that leads out is sealed.
  kept_cracks = connected_shapes(without(runs, stroke), corners_touch: false).filter(crack => {
    extent = bounds_of(crack)
    kept.any(area => area.contains(extent))
  })

  sealed = without(whole, kept_cracks.flatten())
  kept.flat_map(area => {
    walls = clipped(sealed, area.padded(1))
    if walls.is_empty() { [] } else { openings_in(area, walls, thickness) }
  })
}

// Adds a box over each bite that a final cover's boxes leave between them, or the fixed page
// wouldn't pass the check.
pub fn with_bites_filled(boxes: [Rect], thickness: Thickness) -> List<Rect> {
  claim result.size >= boxes.size and every at in 0..boxes.size { result[at] == boxes[at] }

  var whole = boxes.list()
  loop {
    // Filling every step of a staircase at once would only move it outward.
    var added = List<Rect>()
    for bite in bites(runs_of(whole), letter_size(thickness)) {
      if not added.any(other => other.touches(bite)) { added.push(bite) }
    }

    if added.is_empty() { return whole }
    whole.append(added)
  }
}
