import ./helpers { hull_at }

test "the hints of a flat curve are the middle half of its points' range" {
  hints = try Hints.of(hull_at([2.0, 3.0, 10.0], _ => 0.0))
  expect hints.guess.is_near(6.0, 1e-9) and hints.scale.is_near(4.0, 1e-9)
}

test "the hints of a sharp peak are its median and quartiles, at any place, size and height" {
  unit = each(1e-300, 1.0, 1e300)
  (peak, height) = (unit * each(0.0, -1e6), each(0.0, -5000.0))
  places = [-50.0, -0.1, 0.0, 3.0, 40.0].map(z => peak + unit * z)
  hints = try Hints.of(hull_at(places, x => height - (x - peak).abs() / unit))
  expect ((hints.guess - peak) / unit).abs() < 1e-6
  expect (hints.scale / unit).is_near(2.0 * 2.0.ln(), 1e-6)
}

test "the hints of a slope are on its heavy side, whichever way it falls" {
  side = each(-1.0, 1.0)
  hints = try Hints.of(hull_at([0.0, side, 50.0 * side], x => -side * x))
  expect hints.guess.is_near(side * 2.0.ln(), 1e-6) and hints.scale.is_near(3.0.ln(), 1e-6)
}

test "there are no hints if the lower envelope has no area" {
  expect Hints.of(hull_at([1.0], _ => 0.0)) is none
}
