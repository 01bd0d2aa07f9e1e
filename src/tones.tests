import ./drawing { deepened, draw, filled_page }
import ./geometry { rect }

test "a tone is the brightness as seen, and never the mark for a cover" {
  expect tones_of(filled_page(1, 1, [(:gray, 255)])) == [[254]]
  expect tones_of(deepened(filled_page(1, 1, [(:red, 255), (:green, 0), (:blue, 0)]))) == [[76]]
  expect tones_of(filled_page(1, 1, [(:gray, 0), (:alpha, 200)])) == [[55]]
}

test "an erased patch is black, but transparent paper is white" {
  var page = filled_page(8, 1, [(:gray, 200), (:alpha, 255)])
  draw(edit page.planes[1], rect(0, 0, 2, 1), 1)
  expect tones_of(page)[0][..3] == [0, 0, 200]
  draw(edit page.planes[1], rect(0, 0, 7, 1), 0)
  expect tones_of(page)[0][5..] == [254, 254, 200]
}

test "listed areas are black, and don't count toward the page being opaque" {
  page = filled_page(8, 1, [(:gray, 200), (:alpha, 0)])
  expect tones_of(page, [rect(0, 0, 5, 1), rect(4, 0, 2, 1)]) == [[0, 0, 0, 0, 0, 0, 254, 254]]
}

test "the paper's tone is found on a page that's mostly blacked out" {
  var page = filled_page(20, 20, [(:gray, 215)])
  draw(edit page.planes[0], rect(1, 0, 19, 20), 10)
  expect paper_tone(tones_of(page)) == 215
}
