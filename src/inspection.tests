import ./drawing { deepened, draw, filled_page }
import ./geometry { rect }

fn black_page() -> Page {
  filled_page(80, 4, [(:red, 0), (:green, 0), (:blue, 0), (:alpha, 255)])
}

test "a cover of one opaque color is solid, whatever is around it" {
  var page = black_page()
  draw(edit page.planes[1], rect(3, 1, 70, 2), 90)
  expect inspect(page, [rect(3, 1, 70, 2)]).is_solid()
  expect not inspect(page, [rect(2, 1, 70, 2)]).is_solid()
}

test "one bit of one pixel is noticed, in any lane of any plane" {
  var page = deepened(black_page())
  edit plane = page.planes[each(0..8)]
  plane.rows[each(1, 2)][each(3..73)] ^= 1
  expected = Variation { channel: plane.channel, levels: if plane.is_low_byte { 0 } else { 1 } }
  expect inspect(page, [rect(3, 1, 70, 2)]).variations == [expected]
}

test "a channel is reported once, by its high byte" {
  var page = deepened(black_page())
  page.planes[0].rows[0][0] = 3
  page.planes[1].rows[0][0] = 200
  expect inspect(page, [rect(0, 0, 5, 1)]).variations == [Variation { channel: :red, levels: 3 }]
}

test "parts that are each of one color must also match each other" {
  var page = black_page()
  draw(edit page.planes[2], rect(40, 0, 40, 4), 2)
  expect inspect(page, [rect(0, 0, 9, 4), rect(50, 0, 9, 4)]).variations
    == [Variation { channel: :blue, levels: 2 }]
}

test "an even cover that isn't fully opaque isn't solid" {
  page = filled_page(4, 4, [(:gray, 0), (:alpha, each(0, 254))])
  expect inspect(page, [rect(0, 0, 4, 4)]) == Inspection { variations: [], is_see_through: true }
}
