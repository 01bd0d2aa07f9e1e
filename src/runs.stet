// A run is a rectangle that's one pixel high. A shape of any outline is kept as a list of runs,
// from top to bottom and then from left to right.
import graph { UnionFind }
import ./geometry { Rect, rect }

// Adds the runs of 1s in a mask of 0s and 1s, whose first byte is the pixel at (left, y).
pub fn add_runs(edit runs: List<Rect>, mask: [u8], left: Int, y: Int) {
  var at = 0
  while mask[at..].find(1) is some(gap) {
    start = at + gap
    at = start + mask[start..].find_or_end(0)
    runs.push(rect(left + start, y, at - start, 1))
  }
}

// Groups the runs that touch, even if only at a corner. Groups are in the order of their first
// runs.
pub fn connected_shapes(runs: [Rect]) -> List<List<Rect>> {
  var sets = UnionFind.new(), first_above = 0
  for index, run in runs {
    while (runs[first_above].bottom, runs[first_above].right) < (run.top, run.left) {
      first_above += 1
    }

    for above in first_above..index {
      if runs[above].bottom != run.top or runs[above].left > run.right { break }
      _ = sets.union(above, index)
    }
  }

  var shapes = Map<Size, List<Rect>>()
  for index, run in runs { shapes.get_or_insert(sets.find(index), []).push(run) }
  shapes.values()
}
