type Grid = [[Bool; 6]; 5]

// Spreads the lowest label to every neighbor until nothing changes. Empty cells are labeled none.
fn plain_labels(grid: Grid, corners_touch: Bool) -> List<Int?> {
  var labels: List<Int?> = List.filled_by(30, at => if grid[at / 6][at % 6] { at } else { none })
  for _ in 0..15 {
    for a in 0..30 {
      for b in 0..30 {
        (down, across) = ((a / 6 - b / 6).abs(), (a % 6 - b % 6).abs())
        is_beside = if corners_touch { max(down, across) <= 1 } else { down + across <= 1 }
        if is_beside and (labels[a], labels[b]) is (some(x), some(y)) { labels[a] = min(x, y) }
      }
    }
  }

  labels
}

fn runs_in(grid: Grid) -> List<Rect> {
  var runs = List<Rect>()
  for y, row in grid {
    add_runs(edit runs, row.map(is_set => u8(Int(is_set))), 0, y)
  }

  runs
}

test "shapes are the ones that a flood fill finds" (grid: Grid) {
  corners_touch = each(true, false)
  var labels: List<Int?> = List.filled(30, none)
  for shape in connected_shapes(runs_in(grid), corners_touch) {
    for run in shape {
      for x in run.left..run.right { labels[run.top * 6 + x] = shape[0].top * 6 + shape[0].left }
    }
  }

  expect labels == plain_labels(grid, corners_touch)
}

test "runs are united and subtracted as their pixels are" (a: Grid, b: Grid) {
  var either = a, only_a = a
  for y in 0..5 {
    for x in 0..6 {
      either[y][x] = a[y][x] or b[y][x]
      only_a[y][x] = a[y][x] and not b[y][x]
    }
  }

  expect runs_of(runs_in(a) + runs_in(b)) == runs_in(either)
  expect without(runs_in(a), runs_in(b).reversed()) == runs_in(only_a)
}

test "runs are placed on the page" {
  var runs = List<Rect>()
  add_runs(edit runs, [1, 0, 0, 1, 1], 10, 7)
  expect runs == [rect(10, 7, 1, 1), rect(13, 7, 2, 1)]
}
