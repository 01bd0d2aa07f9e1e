// Cuts the kept openings of a stroke out of its final cover, so that their words can be read.
import ./geometry { Rect, bounds_of, clipped, is_covered, minus, share_a_pixel }
import ./ink { Mark, Surroundings, rim_width, with_margin }
import ./small_marks { is_dot_sized, is_low, print_of }
import ./strokes { Thickness }

// The bounds within `window` of each mark that may belong to the words under `shape`: the tips, and
// the small marks that are just above or below it or a tip. A mark that could be either's counts,
// unlike in widening, since keeping an opening mustn't uncover what may be hidden.
fn marks_of_hidden_words(
  window: Rect,
  shape: [Rect],
  around: Surroundings,
  thickness: Thickness,
) -> List<Rect> {
  var tips = List<Rect>(), loose = List<Mark>()
  for mark in around.marks {
    inside = clipped(mark.runs, window)
    if inside.is_empty() { continue }
    if mark.is_touching { tips.push(bounds_of(inside)) } else { loose.push(mark) }
  }

  // A mark that overlaps a tip's bounds is beside that tip, and not above or below it.
  (print, parts) = (print_of(loose, thickness), tips + shape)
  small = loose.map(mark => bounds_of(mark.runs)).filter(mark => {
    (is_low(mark, thickness) or is_dot_sized(mark, thickness)) and parts.any(part => {
      print.owner_of(mark, part, with_tips: part) != :other_print and not mark.overlaps(part)
    })
  })

  tips + clipped(small, window)
}

// A band along the whole of the nearest side, since a bump would show where a tall letter is.
fn band_over(mark: Rect, opening: Rect) -> Rect {
  bands = [
    Rect { ..opening, bottom: mark.bottom },
    Rect { ..opening, top: mark.top },
    Rect { ..opening, right: mark.right },
    Rect { ..opening, left: mark.left },
  ]
  bands.min_by(band => if band.width() == opening.width() { band.height() } else { band.width() })
    else panic("there are four")
}

// What's left of an opening, once the cover has its margin and is widened over the ink there.
fn clear_part(
  opening: [Rect],
  shape: [Rect],
  around: Surroundings,
  page: Rect,
  thickness: Thickness,
) -> List<Rect> {
  claim every x: Int, y: Int {
    if is_covered(result, x, y) { is_covered(opening, x, y) }
  }

  // A mark that's just outside a notch's mouth has its margin inside.
  window = bounds_of(opening).grown(rim_width(thickness), page)
  bands =
    marks_of_hidden_words(window, shape, around, thickness).map(mark => band_over(mark, window))
  minus(opening, with_margin(bands + shape, page, thickness))
}

// Whether all that was covered still is, apart from the openings.
pub spec fn only_opens(before: [Rect], after: [Rect], openings: [List<Rect>]) -> Bool {
  every x: Int, y: Int {
    if is_covered(before, x, y) {
      is_covered(after, x, y) or any opening in openings { is_covered(opening, x, y) }
    }
  }
}

// `shape` is exactly the cover's pixels, and `boxes` are widened over them.
pub fn with_openings_cut(
  boxes: [Rect],
  openings: [List<Rect>],
  shape: [Rect],
  around: Surroundings,
  page: Rect,
  thickness: Thickness,
) -> List<Rect> {
  claim only_opens(boxes, result, openings)

  minus(boxes, openings.flat_map(opening => clear_part(opening, shape, around, page, thickness)))
}

// Whether the boxes take more of the openings than the margin around `shape`.
pub fn cuts_into(
  openings: [Rect],
  boxes: [Rect],
  shape: [Rect],
  page: Rect,
  thickness: Thickness,
) -> Bool {
  bounds = bounds_of(boxes)
  near = openings.filter(part => part.overlaps(bounds))
  not near.is_empty() and share_a_pixel(minus(near, with_margin(shape, page, thickness)), boxes)
}
