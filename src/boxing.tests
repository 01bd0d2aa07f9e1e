import ./drawing { inked_page }
import ./geometry { rect }
import ./runs { add_runs, stacked }

fn runs_of(rects: [Rect]) -> List<Rect> {
  var runs = List<Rect>()
  for y, row in inked_page(400, 200, rects).planes[0].rows {
    add_runs(edit runs, row.map(tone => u8(Int(tone == 0))), 0, y)
  }

  runs
}

test "a bar with a wobbly edge gets one box" {
  bumps = [rect(10, 10, 200, 12), rect(30, 9, 40, 1), rect(120, 22, 30, 1)]
  expect boxes_over(runs_of(bumps), 10) == [rect(10, 9, 200, 14)]
}

test "two lines that touch leave the words before and after them alone" {
  lines = [rect(150, 10, 200, 15), rect(20, 25, 180, 15)]
  expect boxes_over(runs_of(lines), 8) == lines
}

test "a scanner's border doesn't swallow the page" {
  frame = [rect(0, 0, 400, 10), rect(0, 0, 10, 200), rect(390, 0, 10, 200), rect(0, 190, 400, 10)]
  expect not boxes_over(runs_of(frame), 8).any(box => box.overlaps(rect(20, 20, 360, 160)))
}

test "a slanted stroke gets a few steps" {
  boxes = boxes_over(runs_of(List.filled_by(40, at => rect(10 * at, at, 10, 14))), 8)
  expect 3 <= boxes.size <= 8 and boxes.all(box => box.height() <= 24)
}

type Place = Int where 0 <= it < 100

test "boxes hold every pixel, and stacks hold just those" (pieces: List<[Place; 4]>) {
  rects = pieces.first_items(12).map(([x, y, width, height]) => rect(x, y, width + 1, height + 1))
  runs = runs_of(rects + [rect(50, 50, 1, 1)])
  boxes = boxes_over(runs, 4)
  expect runs_of(boxes + runs) == runs_of(boxes)
  expect runs_of(stacked(runs)) == runs
}
