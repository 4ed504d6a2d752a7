import /tests/helpers { advice }

test "a bend's sentence has its three points, each in its own part" {
  (left, right) = (Point { x: 1.0, value: 4.0 }, Point { x: 3.0, value: 6.0 })
  problem = Problem.bends_upward(Bend { left, middle: Point { x: 2.0, value: 0.5 }, right })
  expect "{problem}"
    == "the log density bends upward: (2, 0.5) is below the line from (1, 4) to (3, 6)"
}

fn plain_sentence(bend: Bend) -> Text {
  Bend { left, middle, right } = bend
  "the log density bends upward: ({middle.x}, {middle.value}) is below the line from "
    + "({left.x}, {left.value}) to ({right.x}, {right.value})"
}

test "a bend's sentence advises more rounding only if that would explain it" {
  (dip, ending) = each((0.19, advice), (0.21, ""), (F64.infinity(), ""))
  (left, right) = (Point { x: 0.0, value: -1e9 }, Point { x: 2.0, value: -1e9 })
  bend = Bend { left, middle: Point { x: 1.0, value: -1e9 - dip }, right }
  expect "{Problem.bends_upward(bend)}" == plain_sentence(bend) + ending
}

// Three points of a straight line, each moved toward a bend by this share of its value.
test "advice is given for errors of up to 1e-10 of the values, and no more" (
  left_gap: u8,
  right_gap: u8,
  slope: i8,
) {
  size = each(-1e9, -1e5, 1e5, 1e200)
  (error, ending) = each((2e-12, advice), (1e-10, advice), (1.01e-10, ""))
  points = [(-1.0 - F64(left_gap), error), (0.0, -error), (1.0 + F64(right_gap), error)].map(
    ((x, share)) => {
      value = size * (1.0 + F64(slope) * x / 1e5)
      Point { x, value: value + share * value.abs() }
    }
  )

  bend = Bend { left: points[0], middle: points[1], right: points[2] }
  expect "{Problem.bends_upward(bend)}" == plain_sentence(bend) + ending
}
