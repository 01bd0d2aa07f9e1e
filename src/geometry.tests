test "padding stops at the top and left edges, and at the largest coordinate" {
  expect rect(1, 5, 2, 2).padded(3) == rect(0, 2, 6, 8)
  expect rect(max_side - 2, 5, 1, 2).padded(3) == rect(max_side - 5, 2, 5, 8)
}

test "a hole leaves whole rectangles around it, and others as they were" {
  expect minus([rect(0, 0, 9, 9), rect(20, 0, 4, 4)], [rect(3, 3, 9, 3)])
    == [rect(0, 0, 9, 3), rect(0, 3, 3, 3), rect(0, 6, 9, 3), rect(20, 0, 4, 4)]
}
