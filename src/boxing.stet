// Fits a few rectangles over a stroke. Its own outline could trace the letters beneath it, and a
// single box would swallow the text beside a slanted stroke, or the page inside a scanner's border.
import ./geometry { Rect, bounds_of, clipped, include }
import ./strokes { Thickness }

// Two halves of a rectangle, and the area that's saved by boxing the runs in each separately.
data Cut { first: Rect, second: Rect, saving: Int = 0 }

fn cut_at_row(bounds: Rect, y: Int) -> Cut {
  Cut { first: Rect { ..bounds, bottom: y }, second: Rect { ..bounds, top: y } }
}

fn cut_at_column(bounds: Rect, x: Int) -> Cut {
  Cut { first: Rect { ..bounds, right: x }, second: Rect { ..bounds, left: x } }
}

// Item n is the area of the box around the first n + 1 strips.
fn running_areas(strips: [Rect?]) -> List<Int> {
  var bounds: Rect? = none, areas = List<Int>()
  for strip in strips {
    if strip is some(piece) { include(edit bounds, piece) }
    areas.push(bounds?.area() else 0)
  }

  areas
}

// Each strip is the box around one slice of the shape. At least `margin` stay on each side of a
// cut.
fn cuts_between(strips: [Rect?], margin: Int, cut_before: fn(Int) -> Cut) -> List<Cut> {
  (heads, tails) = (running_areas(strips), running_areas(strips.reversed()))
  var cuts = List<Cut>()
  for at in margin..=strips.size - margin {
    saving = heads[strips.size - 1] - heads[at - 1] - tails[strips.size - at - 1]
    cuts.push(Cut { ..cut_before(at), saving })
  }

  cuts
}

// Tries a cut at every row, and at every `thickness` columns.
fn best_cut(runs: [Rect], bounds: Rect, thickness: Thickness) -> Cut? {
  var rows: List<Rect?> = List.filled(bounds.height(), none)
  var columns: List<Rect?> = List.filled(bounds.width().ceil_div(thickness), none)
  for run in runs {
    include(edit rows[run.top - bounds.top], run)
    for at in (run.left - bounds.left) / thickness..(run.right - bounds.left).ceil_div(thickness) {
      left = bounds.left + at * thickness
      piece = Rect { ..run, left: max(run.left, left), right: min(run.right, left + thickness) }
      include(edit columns[at], piece)
    }
  }

  cuts = cuts_between(rows, thickness, at => cut_at_row(bounds, bounds.top + at))
    + cuts_between(columns, 1, at => cut_at_column(bounds, bounds.left + at * thickness))
  cuts.max_by(cut => cut.saving)
}

fn middle_cut(bounds: Rect) -> Cut {
  if bounds.width() > bounds.height() {
    cut_at_column(bounds, bounds.left + bounds.width() / 2)
  } else {
    cut_at_row(bounds, bounds.top + bounds.height() / 2)
  }
}

// Returns boxes that hold every run. Each one after the first has to save about a letter's area.
pub fn boxes_over(runs: [Rect], thickness: Thickness) -> List<Rect> {
  bounds = bounds_of(runs)
  worthwhile = 4 * thickness * thickness
  if bounds.area() - runs.sum(run => run.area()) < worthwhile { return [bounds] }

  // No single cut of a frame saves anything, but the cuts of its halves do.
  cut = match best_cut(runs, bounds, thickness) {
    some(best) if best.saving >= worthwhile => best
    else => middle_cut(bounds)
  }

  boxes = [cut.first, cut.second].flat_map(half => { boxes_over(clipped(runs, half), thickness) })

  saving = bounds.area() - boxes.sum(box => box.area())
  if saving >= worthwhile * (boxes.size - 1) { boxes } else { [bounds] }
}
