type Grid = [[Bool; 6]; 5]

// Spreads the lowest label to every neighbor until nothing changes. Empty cells are labeled none.
fn plain_labels(grid: Grid) -> List<Int?> {
  var labels: List<Int?> = List.filled_by(30, at => if grid[at / 6][at % 6] { at } else { none })
  for _ in 0..15 {
    for a in 0..30 {
      for b in 0..30 {
        is_beside = (a / 6 - b / 6).abs() <= 1 and (a % 6 - b % 6).abs() <= 1
        if is_beside and (labels[a], labels[b]) is (some(x), some(y)) { labels[a] = min(x, y) }
      }
    }
  }

  labels
}

test "shapes are the ones that a flood fill finds" (grid: Grid) {
  var runs = List<Rect>(), labels: List<Int?> = List.filled(30, none)
  for y, row in grid {
    add_runs(edit runs, row.map(is_set => u8(Int(is_set))), 0, y)
  }

  for shape in connected_shapes(runs) {
    for run in shape {
      for x in run.left..run.right { labels[run.top * 6 + x] = shape[0].top * 6 + shape[0].left }
    }
  }

  expect labels == plain_labels(grid)
}

test "runs are placed on the page" {
  var runs = List<Rect>()
  add_runs(edit runs, [1, 0, 0, 1, 1], 10, 7)
  expect runs == [rect(10, 7, 1, 1), rect(13, 7, 2, 1)]
}
