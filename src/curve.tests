// Adds the points in the order that they're given, and stops at the first bend.
fn first_bend(points: [(F64, F64)], rounding: Rounding = Rounding {}) -> Bend? {
  var curve = Curve.new(Bounds {}, rounding, Point { x: points[0].0, value: points[0].1 })
  for (x, value) in points[1..] {
    if curve.add(Point { x, value }) is some(bend) { return bend }
  }

  none
}

fn places(bend: Bend) -> (F64, F64, F64) { (bend.left.x, bend.middle.x, bend.right.x) }

test "a dip is a bend, whichever of its points comes last" {
  var points = [(0.0, 0.0), (1.0, -1.0), (2.0, 0.0)]
  points.swap(each(0..3), 2)
  expect first_bend(points).map(places) == (0.0, 1.0, 2.0)
}

test "a dip that rounding can explain isn't a bend" {
  expect first_bend([(0.0, 0.0), (1.0, -1.9e-8), (2.0, 0.0)]) is none
  expect first_bend([(0.0, 0.0), (1.0, -2.1e-8), (2.0, 0.0)]) is not none
  expect first_bend([(0.0, -1e9), (1.0, -1e9 - 0.0019), (2.0, -1e9)]) is none
  expect first_bend([(0.0, -1e9), (1.0, -1e9 - 0.0021), (2.0, -1e9)]) is not none
}

test "a bend that's too gradual for neighbors to show is found" {
  points = List.filled_by(50, i => (F64(i), 8.2e-10 * F64(i * i)))
  expect first_bend(points).map(places) == (0.0, 5.0, 10.0)
}

test "zero density between two points is a bend" {
  expect first_bend([(0.0, 0.0), (2.0, 0.0), (1.0, -infinity)]).map(places) == (0.0, 1.0, 2.0)
}

test "zero density outside the points narrows the support" {
  var curve = Curve.new(Bounds {}, Rounding {}, Point { x: 0.0, value: 0.0 })
  for x in [-2.0, 3.0, -5.0, 1.0, 2.0] { expect curve.add(Point { x, value: -infinity }) is none }
  expect curve.support == Bounds { low: -2.0, high: 1.0 }
}

type Small = Int where -6 <= it <= 6

// In exact arithmetic, whether the middle point is below the others' line even if each value is
// moved by 0.305. With that amount, no three of these points are a tie.
fn is_plain_bend(left: (Int, Int), middle: (Int, Int), right: (Int, Int)) -> Bool {
  line = left.1 * (right.0 - middle.0) + right.1 * (middle.0 - left.0)
  left.0 < middle.0 < right.0 and 100 * line > (100 * middle.1 + 61) * (right.0 - left.0)
}

fn whole(point: Point) -> (Int, Int) {
  (point.x.to_int() else panic("x is whole"), point.value.to_int() else panic("value is whole"))
}

test "a bend is found exactly when some three points show one" (drawn: List<(Small, Small)>) {
  var seen: List<(Int, Int)> = [(0, 0)]
  var curve = Curve.new(Bounds {}, Rounding { absolute: 0.305 }, Point { x: 0.0, value: 0.0 })
  for (x, noise) in drawn {
    if curve.known_value(F64(x)) is some(value) {
      expect seen.has(whole(Point { x: F64(x), value }))
      continue
    }

    value = noise / 3 - x * x / 4
    seen.push((x, value))
    found = curve.add(Point { x: F64(x), value: F64(value) })
    is_bent = seen.any(a => seen.any(b => seen.any(c => is_plain_bend(a, b, c))))
    expect (found is not none) == is_bent
    if found is some(bend) {
      expect [bend.left, bend.middle, bend.right].all(point => seen.has(whole(point)))
      expect is_plain_bend(whole(bend.left), whole(bend.middle), whole(bend.right))
      return
    }
  }
}
