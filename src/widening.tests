import ./drawing { inked_page }
import ./geometry { rect }
import ./ink { Outline, surroundings_of }
import ./tones { tones_of }

const bar = rect(40, 40, 60, 14)

// At this thickness the margin is 2, the reach is 24, and a dot may be 6 away.
fn widened(inks: [Rect], boxes: List<Rect> = [bar]) -> Widened {
  page = inked_page(200, 100, boxes + inks)
  outline = Outline { shape: boxes, is_solid: false }
  widen(
    boxes,
    boxes,
    surroundings_of(tones_of(page), page.bounds(), [outline], 12)[0],
    page.bounds(),
    12,
  )
}

test "nearby words and lines aren't taken in" {
  neighbors = [rect(104, 50, 3, 3), rect(40, 24, 9, 12), rect(60, 58, 3, 14)]
  expect widened(neighbors) == Widened { boxes: [rect(38, 38, 64, 18)], edge: :clean }
}

test "tips are covered on every side" {
  tips = [rect(50, 35, 2, 5), rect(70, 54, 2, 4), rect(33, 45, 7, 2), rect(100, 45, 9, 2)]
  expect widened(tips) == Widened { boxes: [rect(31, 33, 80, 27)], edge: :has_tips }
}

test "a tip is followed around its bend" {
  expect widened([rect(98, 32, 2, 8), rect(98, 32, 8, 2)]).boxes == [rect(38, 30, 70, 26)]
}

test "the dot of an i is covered, but not the speck above it" {
  expect widened([rect(60, 32, 3, 3), rect(60, 25, 3, 3)])
    == Widened { boxes: [rect(38, 30, 64, 26)], edge: :has_tips }
  expect widened([rect(60, 35, 3, 5), rect(60, 28, 3, 3)]).boxes == [rect(38, 26, 64, 30)]
}

test "ink that runs on is covered as far as the reach, and reported" {
  expect widened([rect(60, 16, 9, 24)])
    == Widened { boxes: [rect(38, 14, 64, 42)], edge: :has_tips }
  expect widened([rect(60, 15, 9, 25)]) == Widened { boxes: [rect(38, 14, 64, 42)], edge: :runs_on }
}

test "a ruled line is reported, and isn't followed along its length" {
  expect widened([rect(60, 0, 2, 100)]) == Widened { boxes: [rect(38, 38, 64, 18)], edge: :runs_on }
  expect widened([rect(0, 55, 200, 3)]) == Widened { boxes: [rect(38, 38, 64, 22)], edge: :runs_on }
}

test "the outline doesn't show which step had the tall letter" {
  steps: List<Rect> = [bar, rect(100, 46, 60, 14)]
  expect widened([rect(50, 35, 2, 5)], steps) == widened([rect(140, 41, 2, 5)], steps)
}

test "a cover in the page's corner stays on the page" {
  expect widened([rect(5, 0, 2, 5)], [rect(0, 4, 30, 12)]).boxes == [rect(0, 0, 32, 18)]
}

test "a cover that grazes the next line stops at that line's small letters, and is reported" {
  below = [rect(60, 55, 9, 19), rect(72, 61, 9, 13), rect(84, 58, 9, 16)]
  expect widened(below) == Widened { boxes: [rect(38, 38, 64, 25)], edge: :runs_on }
  above = [rect(60, 21, 9, 19), rect(72, 21, 9, 13)]
  expect widened(above) == Widened { boxes: [rect(38, 32, 64, 24)], edge: :runs_on }
}

test "a tall tip is covered, though the next word on its own line is as tall" {
  expect widened([rect(90, 24, 9, 16), rect(106, 22, 9, 26)])
    == Widened { boxes: [rect(38, 22, 64, 34)], edge: :has_tips }
}

test "a dot below is covered, unless it's nearer to a letter of the next line" {
  expect widened([rect(60, 58, 3, 3)]).edge == :has_tips
  expect widened([rect(60, 58, 3, 3), rect(60, 63, 3, 12)]).edge == :clean
}

test "a comma of the line above isn't covered as a dot is, but it's reported" {
  expect widened([rect(60, 30, 3, 6)]).edge == :has_tips
  expect widened([rect(60, 30, 3, 6), rect(49, 20, 9, 13)])
    == Widened { boxes: [rect(38, 38, 64, 18)], edge: :has_stray_mark }
}

test "a tip that ends with the rim still gets a margin" {
  expect widened([rect(50, 38, 2, 2)]).boxes == [rect(38, 36, 64, 20)]
  expect widened([rect(50, 39, 2, 1)]) == Widened { boxes: [rect(38, 38, 64, 18)], edge: :has_tips }
}

test "a tilde is covered, though it's wider than a dot" {
  expect widened([rect(60, 31, 11, 4)])
    == Widened { boxes: [rect(38, 29, 64, 27)], edge: :has_tips }
}

test "an underscore is covered if it's low, near, and within the cover's width" {
  expect widened([rect(40, 60, 60, 6)])
    == Widened { boxes: [rect(38, 38, 64, 30)], edge: :has_tips }
  expect widened([rect(50, 32, 13, 2)])
    == Widened { boxes: [rect(38, 30, 64, 26)], edge: :has_tips }
  other = each(rect(40, 60, 60, 7), rect(40, 61, 60, 6), rect(39, 60, 60, 6), rect(41, 60, 60, 6))
  expect widened([other]) == Widened { boxes: [rect(38, 38, 64, 18)], edge: :clean }
}

test "an underscore isn't taken for the next line by a descender or a dot" {
  expect widened([rect(50, 54, 2, 9), rect(56, 59, 14, 2)])
    == Widened { boxes: [rect(38, 38, 64, 27)], edge: :has_tips }
  expect widened([rect(60, 57, 2, 2), rect(56, 60, 14, 2)]).edge == :has_tips
}

test "a line under two steps is covered, unless print would fit above it" {
  line = rect(45, 60, 110, 2)
  expect widened([line], [bar, rect(100, 36, 60, 14)])
    == Widened { boxes: [rect(38, 38, 75, 30), rect(98, 34, 64, 30)], edge: :has_tips }
  expect widened([line], [bar, rect(100, 28, 60, 14)]).edge == :has_stray_mark
}

test "only the dot of an i is passed over for the letter below it" {
  (dot, stem) = (rect(60, 58, 3, 3), rect(60, 63, 3, 12))
  expect widened([dot, stem, rect(56, 63, 4, 2)]).edge == :clean
  expect widened([dot, rect(57, 63, 9, 12)]).edge == :has_stray_mark
  expect widened([rect(56, 59, 11, 2), stem]).edge == :has_stray_mark
}
