import random
import ../drawing { deepened, filled_page }
import ../picture { Picture }
import ./reading { read_png }

type Side = Int where 1 <= it <= 70

test "a page is read back exactly" (
  width: Side,
  height: Side,
  is_gray: Bool,
  is_deep: Bool,
  seed: u8,
) {
  var page = if is_gray {
    filled_page(width, height, [(:gray, 0)])
  } else {
    filled_page(width, height, [(:red, 0), (:green, 0), (:blue, 0)])
  }

  if is_deep { page = deepened(page) }
  var rng = random.new(seed), hints = Hints()
  for edit plane in page.planes {
    for edit row in plane.rows {
      if rng.chance(0.3) { row = rng.bytes(width) }
    }
  }

  expect hints.add("pHYs", concat([[0, 0], rng.bytes(2), [0, 0], rng.bytes(2), [1]]))
  expect read_png(write_png(page, hints)) == Picture { page, hints, has_extra_data: false }
}
