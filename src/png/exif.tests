test "data that's cut short before the orientation doesn't ask for a turn" {
  body = concat(["MM", [0, 42, 0, 0, 0, 8, 0, 1], [1, 18, 0, 3, 0, 0, 0, 1, 0, 6]])
  expect asks_for_turn(body) and not asks_for_turn(body[..each(0..20)])
}
