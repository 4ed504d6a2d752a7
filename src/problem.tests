test "a bend's sentence has its three points, each in its own part" {
  (left, right) = (Point { x: 1.0, value: 4.0 }, Point { x: 3.0, value: 6.0 })
  problem = Problem.bends_upward(Bend { left, middle: Point { x: 2.0, value: 0.5 }, right })
  expect "{problem}"
    == "the log density bends upward: (2, 0.5) is below the line from (1, 4) to (3, 6)"
}
