// Kept openings are the windows and notches of a stroke that are marked `keep`, so that their words
// can be read. A cover is drafted and widened as if it had none. `find_openings` then finds them,
// and `KeptOpenings.cut_out_of` cuts them out of the final cover.
import ./drafts { Draft, starts_with_area }
import ./findings { Cover }
import ./gaps { letter_size, windows, with_cracks_filled }
import ./geometry { Rect, bounds_of, clipped, is_covered, minus, share_a_pixel }
import ./ink { Mark, Outline, Surroundings, rim_width, surroundings_of, with_margin }
import ./page { Rows }
import ./runs { add_runs, connected_shapes, runs_of, stacked, without }
import ./small_marks { is_dot_sized, is_just_above_or_below, is_low, print_of }
import ./strokes { Thickness, dark_threshold }

type Opening = List<Rect>

// A draft's openings, the pixels that it has without them, and the ink around those pixels.
data Walls { openings: List<Opening>, shape: List<Rect>, around: Surroundings }

pub type KeptOpenings {
  page: Rect,
  thickness: Thickness,
  walls: List<Walls>,  // for each draft
  all: List<Rect>,     // the openings of every draft, since a cover can be widened into another's
}

// A square can reach over a pixel or two of paper, and take in the letter beyond. This gives back
// such paper and print where they're kept.
fn trimmed(stroke: [Rect], kept: [Rect], tones: Rows, dark_below: u8) -> List<Rect> {
  loose = kept.flat_map(area => {
    var dark = List<Rect>()
    for run in clipped(stroke, area.padded(1)) {
      mask = tones[run.top][run.left..run.right].map(tone => u8(tone < dark_below))
      add_runs(edit dark, mask, run.left, run.top)
    }

    attached = connected_shapes(dark).filter(piece => not area.contains(bounds_of(piece)))
    without(clipped(stroke, area), attached.flatten())
  })

  without(stroke, loose)
}

// The bounds of a gap, taken out to the edge of `area` on each side that has no wall.
fn with_mouths(gap: Rect, walls: [Rect], area: Rect) -> Rect {
  (x, y) = ((gap.left + gap.right) / 2, (gap.top + gap.bottom) / 2)
  [left, top, right, bottom] = [
    (gap.left - 1, y),
    (x, gap.top - 1),
    (gap.right, y),
    (x, gap.bottom),
  ].map(((column, row)) => walls.any(run => run.top == row and run.left <= column < run.right))
    else panic("there are four")
  Rect {
    left: if left { gap.left } else { area.left },
    top: if top { gap.top } else { area.top },
    right: if right { gap.right } else { area.right },
    bottom: if bottom { gap.bottom } else { area.bottom },
  }
}

// `walls` are the stroke's runs in `area` and a pixel beyond, which shows whether a gap goes on.
fn openings_in(area: Rect, walls: [Rect], thickness: Thickness) -> List<Opening> {
  // A gap may lead out along a ragged edge or beside a shorter line, and still count as within.
  rows = without(runs_of([bounds_of(walls)]), walls).filter(run => {
    area.contains(run) or (run.is_within_width_of(area) and run.width() > letter_size(thickness))
  })

  connected_shapes(rows, corners_touch: false).filter_map(gap => {
    bounds = bounds_of(gap)
    has_room = bounds.height() >= thickness and gap.any(run => run.width() > letter_size(thickness))
    if not has_room or not area.contains(bounds) { return none }
    paper = without(runs_of([with_mouths(bounds, walls, area)]), walls)
    pieces = connected_shapes(paper, corners_touch: false)
    stacked(
      pieces.first_where(piece => piece.any(run => run.contains(gap[0]))) else panic("it's paper")
    )
  })
}

// The stroke's windows and notches that have room for a word, and are wholly within one of `kept`.
// A notch comes with the kept paper outside its mouth, or the margin would put a lid on it.
fn kept_openings(stroke: [Rect], kept: [Rect], thickness: Thickness) -> List<Opening> {
  if stroke.is_empty() or kept.is_empty() { return [] }
  runs = with_cracks_filled(stroke, thickness)
  whole = runs_of(runs + windows(runs, kept, thickness))

  // A crack that's kept may be the narrow end of an opening, but one that leads out is sealed.
  kept_cracks = connected_shapes(without(runs, stroke), corners_touch: false).filter(crack => {
    extent = bounds_of(crack)
    kept.any(area => area.contains(extent))
  })

  sealed = without(whole, kept_cracks.flatten())
  kept.flat_map(area => {
    walls = clipped(sealed, area.padded(1))
    if walls.is_empty() { [] } else { openings_in(area, walls, thickness) }
  })
}

fn openings_of(
  draft: Draft,
  kept: [Rect],
  tones: Rows,
  dark_below: u8,
  thickness: Thickness,
) -> List<Opening> {
  draft.strokes.flat_map(stroke => {
    bounds = bounds_of(stroke)
    near = kept.filter(area => area.overlaps(bounds))
    kept_openings(trimmed(stroke, near, tones, dark_below), near, thickness)
  })
}

// A listed area is a wall, even where it's in an opening.
fn shape_without(draft: Draft, openings: [Opening]) -> List<Rect> {
  var shape = stacked(without(runs_of(draft.shape), openings.flatten()))
  if draft.listed is some(area) { shape.push(area.rect) }
  shape
}

// Returns none if the page has no kept openings. There's an outline for each draft.
pub fn find_openings(
  drafts: [Draft],
  outlines: [Outline],
  tones: Rows,
  page: Rect,
  kept: [Rect],
  thickness: Thickness,
) -> KeptOpenings? {
  if kept.is_empty() { return none }
  dark_below = dark_threshold(tones)
  openings = drafts.map(draft => openings_of(draft, kept, tones, dark_below, thickness))
  if openings.all(found => found.is_empty()) { return none }
  open = List.filled_by(drafts.size, at => {
    Outline { ..outlines[at], shape: shape_without(drafts[at], openings[at]) }
  })

  around = surroundings_of(tones, page, open, thickness, kept)
  walls = List.filled_by(drafts.size, at => {
    Walls { openings: openings[at], shape: open[at].shape, around: around[at] }
  })

  KeptOpenings { page, thickness, walls, all: openings.flat_map(found => found.flatten()) }
}

// The bounds within `window` of each mark that may belong to the words under the walls: the tips,
// and the small marks that are just above or below a wall or a tip. A mark that could be either's
// counts, unlike in widening, since keeping an opening mustn't uncover what may be hidden.
fn marks_of_hidden_words(window: Rect, walls: Walls, thickness: Thickness) -> List<Rect> {
  var tips = List<Rect>(), loose = List<Mark>()
  for mark in walls.around.marks {
    inside = clipped(mark.runs, window)
    if inside.is_empty() { continue }
    if mark.is_touching { tips.push(bounds_of(inside)) } else { loose.push(mark) }
  }

  (print, parts) = (print_of(loose, thickness), tips + walls.shape)
  small = loose.map(mark => bounds_of(mark.runs)).filter(mark => {
    (is_low(mark, thickness) or is_dot_sized(mark, thickness)) and parts.any(part => {
      is_just_above_or_below(mark, part, thickness)
        and print.owner_of(mark, part, with_tips: part) != :other_print
    })
  })

  tips + clipped(small, window)
}

// A band along the whole of the nearest side, since a bump would show where a tall letter is.
fn band_over(mark: Rect, opening: Rect) -> Rect {
  bands = [
    Rect { ..opening, bottom: mark.bottom },
    Rect { ..opening, top: mark.top },
    Rect { ..opening, right: mark.right },
    Rect { ..opening, left: mark.left },
  ]
  bands.min_by(band => if band.width() == opening.width() { band.height() } else { band.width() })
    else panic("there are four")
}

// What's left of an opening, once the cover has its margin and is widened over the ink there.
fn clear_part(opening: [Rect], walls: Walls, page: Rect, thickness: Thickness) -> List<Rect> {
  claim every x: Int, y: Int {
    if is_covered(result, x, y) { is_covered(opening, x, y) }
  }

  // A mark that's just outside a notch's mouth has its margin inside.
  window = bounds_of(opening).grown(rim_width(thickness), page)
  bands = marks_of_hidden_words(window, walls, thickness).map(mark => band_over(mark, window))
  minus(opening, with_margin(bands + walls.shape, page, thickness))
}

// Whether all that was covered still is, apart from the openings.
spec fn only_opens(before: [Rect], after: [Rect], openings: [Opening]) -> Bool {
  every x: Int, y: Int {
    if is_covered(before, x, y) {
      is_covered(after, x, y) or any opening in openings { is_covered(opening, x, y) }
    }
  }
}

// A listed area stays the first box, in one piece.
fn KeptOpenings.cut_open(self, boxes: [Rect], draft: Draft, walls: Walls) -> List<Rect> {
  claim every area: Rect {
    if starts_with_area(draft, area) and boxes.size > 0 and boxes[0].contains(area) {
      result.size > 0 and result[0].contains(area)
    }
  }

  claim only_opens(boxes, result, walls.openings)

  holes = walls.openings.flat_map(opening => clear_part(opening, walls, @page, @thickness))
  cut = minus(boxes, holes)
  if draft.listed is some(area) and cut != boxes { [area.rect] + cut } else { cut }
}

// Whether the boxes take more of any opening than the margin around their own walls.
fn KeptOpenings.are_cut_into(self, boxes: [Rect], walls: Walls) -> Bool {
  bounds = bounds_of(boxes)
  near = @all.filter(part => part.overlaps(bounds))
  not near.is_empty()
    and share_a_pixel(minus(near, with_margin(walls.shape, @page, @thickness)), boxes)
}

// `cover` was made from `draft`, which has the index `at`. A sound one keeps its outline.
pub fn KeptOpenings.cut_out_of(self, cover: Cover, draft: Draft, at: Int) -> Cover {
  claim result == Cover { ..cover, boxes: result.boxes, cuts_into_kept: result.cuts_into_kept }
  claim only_opens(cover.boxes, result.boxes, @walls[at].openings)

  walls = @walls[at]
  if cover.is_sound() { return cover }
  boxes = @cut_open(cover.boxes, draft, walls)
  Cover { ..cover, boxes, cuts_into_kept: @are_cut_into(boxes, walls) }
}
