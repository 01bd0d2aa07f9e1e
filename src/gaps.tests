const bar = rect(20, 20, 120, 70)

// At this thickness a letter is 12 pixels each way, and a window is at most 48 in one of them.
fn filled(gaps: [Rect], kept: [Rect] = []) -> List<Rect> {
  with_gaps_filled(without(runs_of([bar]), gaps), kept, 6)
}

fn is_filled(gaps: [Rect]) -> Bool { filled(gaps) == runs_of([bar]) }
fn is_left_open(gap: Rect) -> Bool { filled([gap]) == without(runs_of([bar]), [gap]) }

test "a bite out of any corner is filled, but a step isn't" {
  (width, height) = (each(1, 12, 13), each(1, 12, 13))
  gap = rect(each(20, 140 - width), each(20, 90 - height), width, height)
  expect if max(width, height) <= 12 { is_filled([gap]) } else { is_left_open(gap) }
}

test "a bite is filled at the corner of a step too" {
  step = rect(20, 20, 50, 30)
  expect filled([step, each(rect(70, 20, 1, 1), rect(20, 50, 2, 3))]) == filled([step])
}

test "a notch is filled, unless a word or a line of print would fit in it" {
  expect is_filled([rect(50, 20, 12, 40)]) and is_left_open(rect(50, 20, 13, 40))
  expect is_filled([rect(20, 40, 90, 5)]) and is_left_open(rect(20, 40, 90, 6))
  expect is_filled([rect(128, 40, 12, 12)]) and is_left_open(rect(127, 40, 13, 12))
}

test "a window is filled, unless it's kept or has room for several lines" {
  window = rect(30, 30, 100, 48)
  expect is_filled([window]) and is_filled([rect(30, 30, 48, 50)])
  expect is_left_open(rect(30, 30, 49, 49))
  expect filled([window], kept: [window]) == without(runs_of([bar]), [window])
  expect filled([window], kept: [rect(30, 30, 99, 48)]) == runs_of([bar])
}

test "a window is filled though a crack leads out of it" {
  window = rect(50, 40, 40, 20)
  expect is_filled([window, each(rect(60, 20, 1, 20), rect(20, 45, 30, 1))])
}

test "a window is filled where its walls only meet at a corner" {
  step = rect(20, 20, 30, 20)
  expect filled([step, rect(50, 40, 40, 20)]) == filled([step])
}

type Place = Int where 0 <= it < 40

test "filling loses no pixel, and stays within the stroke's bounds" (pieces: List<[Place; 4]>) {
  rects = pieces.first_items(12).map(([x, y, width, height]) => rect(x, y, width + 1, height + 1))
  stroke = runs_of(rects + [rect(20, 20, 1, 1)])
  whole = with_gaps_filled(stroke, [], 4)
  expect stroke.all(run => whole.any(part => part.contains(run)))
  expect bounds_of(whole) == bounds_of(stroke)
}

test "boxes that nearly coincide are squared off, and a staircase doesn't swell" {
  expect runs_of(with_bites_filled([rect(20, 20, 118, 68), rect(22, 22, 118, 68)], 6))
    == runs_of([bar])

  stairs = with_bites_filled(List.filled_by(20, at => rect(9 * at, 9 * at, 20, 20)), 6)
  expect stairs.all(box => max(box.right - box.top, box.bottom - box.left) <= 20 + 9)
}
