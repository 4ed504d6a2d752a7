fn segment(y: F64, slope: F64, low: F64, high: F64) -> Segment {
  Segment { line: Line { x: 0.0, y, slope }, low, high }
}

// The area by the midpoint rule.
fn plain_area(line: Line, low: F64, high: F64) -> F64 {
  step = (high - low) / 2000.0
  var area = 0.0
  for i in 0..2000 { area += line.at(low + (F64(i) + 0.5) * step).exp() * step }
  area
}

test "areas and places agree with numerical integration" {
  slope = each(-3.0, -1e-9, -1e-320, 0.0, 1e-20, 0.5, 2.0)
  whole = segment(0.7, slope, -1.0, 2.0)
  area = plain_area(whole.line, -1.0, 2.0)
  expect whole.log_area().is_near(area.ln(), 1e-5)

  share = each(0.0, 0.1, 0.5, 0.99, 1.0)
  x = whole.place(share)
  part = if slope > 0.0 { plain_area(whole.line, x, 2.0) } else { plain_area(whole.line, -1.0, x) }
  expect -1.0 <= x <= 2.0 and (part / area).is_near(share, 1e-5)
}

test "a tail has a finite area only if it falls" {
  expect segment(0.0, -2.0, 0.0, infinity).log_area().is_near(0.5.ln(), 1e-15)
  expect segment(0.0, 2.0, -infinity, 0.0).place(0.5).is_near(0.5.ln() / 2.0, 1e-15)
  expect segment(0.0, each(0.0, 1e-300, infinity), 0.0, infinity).log_area() == infinity
  expect segment(0.0, each(0.0, -1e-300, -infinity), -infinity, 0.0).log_area() == infinity
}

test "an area far beyond a float's range still has a log" {
  y = each(-1e6, 1e6)
  expect segment(y, -1.0, 0.0, infinity).log_area() == y
  expect log_sum([y, y, -infinity]).is_near(y + 2.0.ln(), 1e-9)
}

test "nothing has no area" {
  expect segment(0.0, infinity, 1.0, 1.0).log_area() == -infinity
  expect log_sum([]) == -infinity and log_sum([-infinity]) == -infinity
}

test "a slope that's nearly level still counts" {
  slope = each(1e-3, 1e-5, 1e-7, 1e-9, 1e-11) * each(-1.0, 1.0)
  whole = segment(0.0, slope, -0.5, 0.5)

  // By their series, the log of the area is slope^2 / 24, and the median is at slope / 8.
  expect whole.log_area().is_near(slope * slope / 24.0, 1e-14)
  expect whole.place(0.5).is_near(slope / 8.0, 1e-3 * slope.abs())
}
