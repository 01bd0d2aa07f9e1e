// A run is a rectangle that's one pixel high. A shape of any outline is kept as a list of runs,
// from top to bottom and then from left to right.
import graph { UnionFind }
import ./geometry { Rect, holds_all, rect }

// Adds the runs of 1s in a mask of 0s and 1s, whose first byte is the pixel at (left, y).
pub fn add_runs(edit runs: List<Rect>, mask: [u8], left: Int, y: Int) {
  var at = 0
  while mask[at..].find(1) is some(gap) {
    start = at + gap
    at = start + mask[start..].find_or_end(0)
    runs.push(rect(left + start, y, at - start, 1))
  }
}

// Joins the runs of each row that overlap, or are at most `widest_gap` apart.
pub fn joined_across(runs: [Rect], widest_gap: Int) -> List<Rect> {
  claim holds_all(result, runs)

  var joined = List<Rect>()
  for run in runs {
    if edit joined.last() is some(last)
        and last.top == run.top
        and run.left - last.right <= widest_gap {
      last = last.joined(run)
    } else {
      joined.push(run)
    }
  }

  joined
}

// The pixels that are in any of the rectangles, which may overlap and be in any order.
pub fn runs_of(rects: [Rect]) -> List<Rect> {
  claim holds_all(result, rects)

  var runs = List<Rect>()
  for area in rects {
    for y in area.top..area.bottom { runs.push(Rect { ..area, top: y, bottom: y + 1 }) }
  }

  runs.sort_by(run => (run.top, run.left))
  joined_across(runs, 0)
}

// Returns the very same pixels, with each stack of equal runs as one rectangle.
pub fn stacked(runs: [Rect]) -> List<Rect> {
  claim holds_all(result, runs)

  var rects = List<Rect>(), latest = Map<(Int, Int), Size>()
  for run in runs {
    invariant every sides, at in latest {
      at < rects.size and sides == (rects[at].left, rects[at].right)
    }

    if latest.get((run.left, run.right)) is some(at) and rects[at].bottom == run.top {
      rects[at].bottom = run.bottom
    } else {
      latest[(run.left, run.right)] = rects.size
      rects.push(run)
    }
  }

  rects
}

// The pixels of `runs` that aren't in any of the rectangles, as runs again. It takes one pass, so
// it suits shapes of any size. To keep whole rectangles, use `geometry.minus`.
pub fn without(runs: [Rect], rects: [Rect]) -> List<Rect> {
  cuts = runs_of(rects)
  var rest = List<Rect>(), first = 0
  for run in runs {
    while first < cuts.size and (cuts[first].top, cuts[first].right) <= (run.top, run.left) {
      first += 1
    }

    var left = run.left
    for cut in cuts[first..] {
      if cut.top != run.top or cut.left >= run.right { break }
      if left < cut.left { rest.push(Rect { ..run, left, right: cut.left }) }
      left = cut.right
    }

    if left < run.right { rest.push(Rect { ..run, left }) }
  }

  rest
}

// Groups the runs that touch. Groups are in the order of their first runs.
pub fn connected_shapes(runs: [Rect], corners_touch: Bool = true) -> List<List<Rect>> {
  var sets = UnionFind.new(), first_above = 0
  for index, run in runs {
    while (runs[first_above].bottom, runs[first_above].right) < (run.top, run.left) {
      first_above += 1
    }

    for above in first_above..index {
      if runs[above].bottom != run.top or runs[above].left > run.right { break }
      is_at_corner = runs[above].left == run.right or runs[above].right == run.left
      if corners_touch or not is_at_corner { _ = sets.union(above, index) }
    }
  }

  var shapes = Map<Size, List<Rect>>()
  for index, run in runs { shapes.get_or_insert(sets.find(index), []).push(run) }
  shapes.values()
}
