import ./geometry { rect }

const bar = rect(20, 20, 120, 70)

// At this thickness a letter is 12 pixels each way.
fn openings(gaps: [Rect], kept: Rect) -> List<Opening> {
  kept_openings(without(runs_of([bar]), gaps), [kept], 6)
}

test "an opening is kept if a word would fit in it, and the area takes in all of it" {
  gap = rect(each(20, 50, 127), each(20, 40, 84), 13, 6)
  expect openings([gap], gap) == [[gap]]
  for smaller in [
    Rect { ..gap, left: gap.left + 1 },
    Rect { ..gap, top: gap.top + 1 },
    Rect { ..gap, right: gap.right - 1 },
    Rect { ..gap, bottom: gap.bottom - 1 },
  ] {
    expect openings([smaller], gap) == []
  }

  large = gap.grown(3, bar)
  expect openings([large], large) == [[large]]
  if large.left < gap.left {
    expect openings([large], Rect { ..large, left: gap.left }) == []
  }

  if large.top < gap.top {
    expect openings([large], Rect { ..large, top: gap.top }) == []
  }
}

test "a notch comes with the kept paper outside its mouth, and a window with none" {
  expect openings([rect(50, 40, 30, 10)], rect(45, 5, 40, 90)) == [[rect(50, 40, 30, 10)]]
  expect openings([rect(50, 20, 30, 10)], rect(45, 15, 40, 20)) == [[rect(50, 15, 30, 15)]]
  expect openings([rect(110, 80, 30, 10)], rect(105, 75, 40, 20)) == [[rect(110, 80, 35, 15)]]
}

test "a notch is kept though the edge beside it is ragged, or steps down" {
  (notch, kept) = (rect(50, 20, 30, 30), rect(45, 20, 40, 35))
  beside = each(rect(20, 20, 30, 2), rect(80, 20, 60, 15))
  expect openings([notch, beside], kept) == [[notch]]
}

test "a window of two lines is kept with its step, but not by an area around one line" {
  lines = [rect(50, 40, 30, 8), rect(50, 48, 40, 8)]
  expect openings(lines, rect(50, 40, 40, 16)) == [lines]
  expect openings(lines, lines[0]) == []
}

test "an opening is kept with its narrow end, and without a crack that leads out of the area" {
  (window, kept) = (rect(50, 40, 13, 6), rect(45, 35, 40, 20))
  narrowed = [rect(50, 40, 10, 2), rect(50, 42, 13, 4)]
  expect openings(narrowed, kept) == [narrowed]
  expect openings([window, each(rect(55, 20, 3, 20), rect(20, 42, 30, 2))], kept) == [[window]]
}
