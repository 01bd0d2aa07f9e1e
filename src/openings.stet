// Cuts the kept openings of a stroke out of its final cover, so that their words can be read.
import ./geometry { Rect, bounds_of, is_covered, minus, share_a_pixel }
import ./ink { Surroundings, rim_width }
import ./strokes { Thickness }
import ./widening { marks_of_hidden_words }

fn with_margin(rects: [Rect], page: Rect, thickness: Thickness) -> List<Rect> {
  rects.map(area => area.grown(rim_width(thickness), page))
}

// A band along the whole of the nearest side, since a bump would show where a tall letter is.
fn band_over(mark: Rect, opening: Rect) -> Rect {
  bands = [
    Rect { ..opening, bottom: mark.bottom },
    Rect { ..opening, top: mark.top },
    Rect { ..opening, right: mark.right },
    Rect { ..opening, left: mark.left },
  ]
  bands.min_by(band => if band.width() == opening.width() { band.height() } else { band.width() })
    else panic("there are four")
}

// What's left of an opening, once the cover has its margin and is widened over the ink there.
fn clear_part(
  opening: [Rect],
  shape: [Rect],
  around: Surroundings,
  page: Rect,
  thickness: Thickness,
) -> List<Rect> {
  claim every x: Int, y: Int {
    if is_covered(result, x, y) { is_covered(opening, x, y) }
  }

  // A mark that's just outside a notch's mouth has its margin inside.
  window = bounds_of(opening).grown(rim_width(thickness), page)
  bands = marks_of_hidden_words(window, shape, around, page, thickness)
    .map(mark => band_over(mark, window))
  minus(opening, with_margin(bands + shape, page, thickness))
}

// Whether all that was covered still is, apart from the openings.
pub spec fn only_opens(before: [Rect], after: [Rect], openings: [List<Rect>]) -> Bool {
  every x: Int, y: Int {
    if is_covered(before, x, y) {
      is_covered(after, x, y) or any opening in openings { is_covered(opening, x, y) }
    }
  }
}

// `shape` is exactly the cover's pixels, and `boxes` are widened over them.
pub fn with_openings_cut(
  boxes: [Rect],
  openings: [List<Rect>],
  shape: [Rect],
  around: Surroundings,
  page: Rect,
  thickness: Thickness,
) -> List<Rect> {
  claim only_opens(boxes, result, openings)

  minus(boxes, openings.flat_map(opening => clear_part(opening, shape, around, page, thickness)))
}

// Whether the boxes take more of the openings than the margin around `shape`.
pub fn cuts_into(
  openings: [Rect],
  boxes: [Rect],
  shape: [Rect],
  page: Rect,
  thickness: Thickness,
) -> Bool {
  bounds = bounds_of(boxes)
  near = openings.filter(part => part.overlaps(bounds))
  not near.is_empty() and share_a_pixel(minus(near, with_margin(shape, page, thickness)), boxes)
}
