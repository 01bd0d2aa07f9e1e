import ./geometry { rect }

fn square(shade: Shade, x: Int, y: Int = 0) -> Patch { Patch { boxes: [rect(x, y, 4, 4)], shade } }

expect settle_shades([]) == []

test "one shared pixel darkens a gray cover, but meeting a black one doesn't" {
  expect settle_shades([square(:gray, 0), square(:black, 3, 3)]) == [:darkened, :black]
  expect settle_shades([square(:gray, 0), square(:black, 4, each(0, 4))]) == [:gray, :black]
}

test "gray covers that only overlap each other stay gray" {
  expect settle_shades([square(:gray, 0), square(:gray, each(0, 3)), square(:black, 9)])
    == [:gray, :gray, :black]
}

test "a cover within a black frame stays gray" {
  frame = [rect(0, 0, 8, 2), rect(0, 2, 2, 4), rect(6, 2, 2, 4), rect(0, 6, 8, 2)]
  expect settle_shades([Patch { boxes: frame, shade: :black }, square(:gray, 2, 2)])
    == [:black, :gray]
}

test "black spreads along a chain of gray covers, in whatever order they're listed" {
  places = each([3, 6, 9], [9, 6, 3], [6, 9, 3])
  chain = places.map(x => square(:gray, x))
  expect settle_shades(chain + [square(:black, 0), square(:gray, 13)])
    == [:darkened, :darkened, :darkened, :black, :gray]
}
