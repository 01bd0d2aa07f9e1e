// Widens a cover's boxes over the parts of letters that stick out of it.
import ./geometry { Rect, bounds_of }
import ./ink { Mark, Surroundings, reach, rim_width }
import ./strokes { Thickness }

// Ink that runs on goes further than a letter would, so a person has to look at what it is.
pub type Edge = clean | has_tips | runs_on

pub data Widened { boxes: List<Rect>, edge: Edge }

// How many pixels `piece` sticks out of `box`, on its worst side.
fn overhang(box: Rect, piece: Rect) -> Int {
  sideways = max(box.left - piece.left, piece.right - box.right)
  max(sideways, max(box.top - piece.top, piece.bottom - box.bottom))
}

// Cuts a mark into short pieces, and pairs each with the index of the box that it's nearest to.
fn assign(mark: Mark, boxes: [Rect], thickness: Thickness) -> List<(Int, Rect)> {
  var pieces = List<(Int, Rect)>()
  for run in mark.runs {
    for left in run.left..run.right by thickness / 2 {
      piece = Rect { ..run, left, right: min(left + thickness / 2, run.right) }
      nearest = boxes.find_min_by(box => overhang(box, piece)) else panic("a cover has a box")
      pieces.push((nearest, piece))
    }
  }

  pieces
}

// Where a box may grow for ink that runs on. It doesn't follow a ruled line along its length, which
// would take in the rows of a table above and below it.
fn limit_for(box: Rect, mark: Rect, page: Rect, thickness: Thickness) -> Rect {
  limit = box.grown(reach(thickness), page)
  if 3 * mark.width() <= thickness { return Rect { ..limit, top: box.top, bottom: box.bottom } }
  if 3 * mark.height() <= thickness { return Rect { ..limit, left: box.left, right: box.right } }
  limit
}

// Grows `wider` over a mark that touches the cover.
fn follow(mark: Mark, boxes: [Rect], edit wider: [Rect], page: Rect, thickness: Thickness) -> Edge {
  pieces = assign(mark, boxes, thickness)
  runs_on = pieces.any(((at, piece)) => overhang(boxes[at], piece) > reach(thickness))
  bounds = bounds_of(mark.runs)
  for (at, piece) in pieces {
    limit = if runs_on { limit_for(boxes[at], bounds, page, thickness) } else { page }
    if piece.intersection(limit) is some(part) { wider[at] = wider[at].joined(part) }
  }

  if runs_on { :runs_on } else { :has_tips }
}

// Dots and accents float clear of their letters. One above may belong to a stem that sticks out
// itself, so that gap is measured from the widened box.
fn is_dot_of(mark: Rect, box: Rect, wider: Rect, thickness: Thickness) -> Bool {
  is_small = 3 * max(mark.width(), mark.height()) <= 2 * thickness
  is_in_line = mark.left < wider.right and wider.left < mark.right
  gap = max(wider.top - mark.bottom, mark.top - box.bottom)
  is_small and is_in_line and gap <= thickness / 2
}

// All of a cover's boxes go up and down by the same amount, or their steps would show where the
// tall letters are. Then each gets a margin, for ink that's too faint to have been found.
fn evened(boxes: [Rect], wider: [Rect], page: Rect, thickness: Thickness) -> List<Rect> {
  var rise = 0, drop = 0
  for at, box in boxes {
    rise = max(rise, box.top - wider[at].top)
    drop = max(drop, wider[at].bottom - box.bottom)
  }

  List.filled_by(boxes.size, at => {
    box = boxes[at]
    tall = Rect {
      ..box,
      top: max(box.top - rise, page.top),
      bottom: min(box.bottom + drop, page.bottom),
    }

    tall.joined(wider[at]).grown(rim_width(thickness), page)
  })
}

pub fn widen(boxes: [Rect], around: Surroundings, page: Rect, thickness: Thickness) -> Widened {
  // Widening never uncovers anything.
  claim result.boxes.size == boxes.size
  claim every at in 0..boxes.size { result.boxes[at].contains(boxes[at]) }

  var wider = boxes.list(), edge: Edge = if around.has_ink_in_rim { :has_tips } else { :clean }
  for mark in around.marks {
    if not mark.is_touching { continue }
    outcome = follow(mark, boxes, edit wider, page, thickness)
    if edge != :runs_on { edge = outcome }
  }

  // A dot doesn't bring in further dots, or a cover would creep across a speckled page.
  over_tips = wider
  for mark in around.marks {
    bounds = bounds_of(mark.runs)
    for at, box in boxes {
      if not is_dot_of(bounds, box, over_tips[at], thickness) { continue }
      wider[at] = wider[at].joined(bounds)
      if edge == :clean { edge = :has_tips }
    }
  }

  Widened { boxes: evened(boxes, wider, page, thickness), edge }
}
