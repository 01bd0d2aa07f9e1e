import ./geometry { rect }
import ./runs { runs_of }

const bar = rect(40, 40, 60, 14)

// At this thickness a mark may be 6 away, and a low one is at most 6 high.
fn owner(mark: Rect, letters: [Rect] = [], with_tips: Rect = bar) -> Owner {
  loose = letters.map(letter => Mark { runs: runs_of([letter]), is_touching: false })
  print_of(loose, 12).owner_of(mark, bar, with_tips)
}

test "a dot or an underscore is a hidden word's if it's just above or below, and a letter isn't" {
  width = each(3, 30)
  expect owner(rect(60, each(31, 60), width, 3)) == :hidden_word
  expect owner(rect(60, each(30, 61), width, 3)) == :other_print
  expect owner(rect(100, 60, width, 3)) == :other_print
  expect owner(rect(60, 58, width, 9)) == :other_print
}

test "a dot may be above a tip, but not below one" {
  with_tips = rect(40, 35, 60, 24)
  expect owner(rect(60, 26, 3, 3), [], with_tips) == :hidden_word
  expect owner(rect(60, 61, 3, 3), [], with_tips) == :other_print
}

test "over a letter, the dot of an i is that letter's, an accent either's, and an underscore hidden" {
  stem = rect(60, 63, 3, 12)
  expect owner(rect(60, 58, 3, 3), [stem]) == :other_print
  expect owner(rect(56, 59, 11, 2), [stem]) == :either
  expect owner(rect(56, 59, 13, 2), [stem]) == :hidden_word
}
