import ./bounds { Bounds }
import ./point { Bend, Point, Rounding }

// Why there are no draws.
pub type Problem =
  | bends_upward(Bend)
  | invalid_value(Point)
  | invalid_bounds(Bounds)
  | invalid_option(Text)
  | no_density(Int)
  | no_start(Int)
  | too_wide
  | too_narrow(F64)
  | too_coarse(Point)
  | invalid_random(F64)
  | stuck(Int)
  | no_curve

Problem is Shown {
  fn text(self) -> Text {
    match self {
      :bends_upward(bend) =>
        "the log density bends upward: {pair(bend.middle)} is below the line from "
          + "{pair(bend.left)} to {pair(bend.right)}{rounding_advice(bend)}"
      :invalid_value(point) => "the log density is {point.value} at {point.x}"
      :invalid_bounds(bounds) =>
        "the low bound, {bounds.low}, isn't below the high one, {bounds.high}"
      :invalid_option(rule) => "an option is invalid: {rule}"
      :no_density(tries) =>
        "the density was zero at all {tries} places that were tried: give a guess or closer bounds"
      :no_start(limit) =>
        "no starting points were found in {limit} evaluations: give a guess and a scale, or raise "
          + "max_start_evaluations"
      :too_wide => "the density doesn't fall away within the range of a float"
      :too_narrow(x) => "the density is too narrow for the floats near {x}"
      :too_coarse(point) =>
        "rounding hides the shape of the log density, which is {point.value} at {point.x}: leave "
          + "out its constant terms, or allow less rounding"
      :invalid_random(number) => "the random number {number} isn't from 0 to 1"
      :stuck(run) => "{run} proposals in a row were rejected, so the numbers can't be random"
      :no_curve => "there's no curve to draw from until a move of the chain succeeds"
    }
  }
}

// The values can't show whether so slight a bend is real, so the caller has to choose.
fn rounding_advice(bend: Bend) -> Text {
  long_sum = Rounding { relative: 1e-10 }
  if long_sum.shows_bend(bend.left, bend.middle, bend.right) { return "" }
  "; rounding in a long sum may explain it: try Rounding \{ relative: 1e-10 } in the options"
}

fn pair(point: Point) -> Text { "({point.x}, {point.value})" }
