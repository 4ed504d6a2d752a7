// Expects that the default number of tries finds a density that's only positive on this stretch.
fn expect_found(stretch: Bounds, bounds: Bounds, center: F64, scale: F64) {
  expect find(
    x => if stretch.contains(x) { 0.0 } else { -infinity },
    bounds,
    center,
    scale,
    2000,
  ) succeeds
}

type Digits = Int where -12 <= it <= 12

fn Digits.size(self) -> F64 { 10.0.pow(F64(self)) }

test "a stretch that the hints describe is found, wherever the bounds are" (
  place: i8,
  scale_digits: Digits,
  margin_digits: Digits,
) {
  // It's one scale wide, and within ten scales of the guess.
  scale = scale_digits.size()
  center = scale * each(0.0, -1e6)
  low = center + scale * F64(place) / 14.3
  stretch = Bounds { low, high: low + scale }

  margins = [scale * (1.0 + margin_digits.size()), 1e300, infinity]
  bounds = Bounds {
    low: min(stretch.low, center) - margins[each(0..3)],
    high: max(stretch.high, center) + margins[each(0..3)],
  }

  expect_found(stretch, bounds, center, scale)
}

test "a stretch that the bounds describe is found, whatever the scale is" (
  place: u8,
  scale_digits: Digits,
  width_digits: Digits,
) {
  // It has a fiftieth of the range, or it's a sliver that hugs a bound.
  width = width_digits.size()
  low = width * F64(place) / 262.0
  stretch = each(Bounds { low, high: low + width / 50.0 }, Bounds { low: 0.0, high: width * 1e-60 })
  expect_found(
    stretch,
    Bounds { low: 0.0, high: width },
    width * each(0.01, 0.5),
    scale_digits.size(),
  )
}
