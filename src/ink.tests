import ./drawing { draw, inked_page }
import ./geometry { rect }
import ./page { Page }
import ./tones { tones_of }

const bar = rect(30, 30, 40, 12)

// Whether the bar's rim has ink, and each mark's bounds and whether it touches the bar.
fn around_bar(
  page: Page,
  others: [List<Rect>] = [],
  is_solid: Bool = false,
) -> (Bool, List<(Rect, Bool)>) {
  outlines = (others + [[bar]]).map(shape => Outline { shape, is_solid })
  found = surroundings_of(tones_of(page), page.bounds(), outlines, 8)[others.size]
  (found.has_ink_in_rim, found.marks.map(mark => (bounds_of(mark.runs), mark.is_touching)))
}

test "a tip touches the cover, and the next word doesn't" {
  page = inked_page(100, 70, [bar, rect(40, 24, 2, 10), rect(74, 32, 5, 8)])
  expect around_bar(page) == (true, [(rect(40, 24, 2, 5), true), (rect(74, 32, 5, 8), false)])
}

test "a single faint pixel at the cover's edge is noticed" {
  var page = inked_page(100, 70, [bar])
  expect around_bar(page) == (false, [])
  page.planes[0].rows[each(29, 42)][each(29, 50, 70)] = 180
  expect around_bar(page) == (true, [])
}

test "shading behind a cover isn't ink" {
  var page = inked_page(200, 200, [])
  draw(edit page.planes[0], rect(0, 0, 100, 70), 170)
  draw(edit page.planes[0], bar, 0)
  expect around_bar(page) == (false, [])
}

test "the next cover isn't ink" {
  next = rect(30, 43, 40, 12)
  expect around_bar(inked_page(100, 70, [bar, next]), [[next]]) == (false, [])
}

test "only ink that's right against a solid cover touches it" {
  (tip, word) = (rect(40, 29, 1, 1), rect(71, 32, 5, 8))
  expect around_bar(inked_page(100, 70, [bar, tip, word]), is_solid: true)
    == (false, [(tip, true), (word, false)])
}
