test "a bend's sentence has its three points, each in its own part" {
  (left, right) = (Point { x: 1.0, value: 4.0 }, Point { x: 3.0, value: 6.0 })
  problem = Problem.bends_upward(Bend { left, middle: Point { x: 2.0, value: 0.5 }, right })
  expect "{problem}"
    == "the log density bends upward: (2, 0.5) is below the line from (1, 4) to (3, 6)"
}

const advice =
  "; rounding in a long sum may explain it: try Rounding \{ relative: 1e-10 } in the options"

fn plain_sentence(bend: Bend) -> Text {
  Bend { left, middle, right } = bend
  "the log density bends upward: ({middle.x}, {middle.value}) is below the line from "
    + "({left.x}, {left.value}) to ({right.x}, {right.value})"
}

test "a bend's sentence advises more rounding only if that would explain it" {
  (dip, ending) = each((0.19, advice), (0.21, ""), (F64.infinity(), ""))
  (left, right) = (Point { x: 0.0, value: -1e9 }, Point { x: 2.0, value: -1e9 })
  bend = Bend { left, middle: Point { x: 1.0, value: -1e9 - dip }, right }
  expect "{Problem.bends_upward(bend)}" == plain_sentence(bend) + ending
}
