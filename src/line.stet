// Straight lines in the log of a density, which are exponential curves in the density itself.
//
// Areas are kept as logs too, since a density such as exp(-5000) is too small for a float.

import ./floats { infinity }

// The line through (x, y). An infinite slope stands for a side on which nothing is known yet.
pub data Line { x: F64, y: F64, slope: F64 }

pub fn Line.at(self, x: F64) -> F64 {
  // Zero times infinity would be NaN.
  if x == @x or @slope == 0.0 { @y } else { @y + @slope * (x - @x) }
}

// The part of a line from low to high, either of which may be infinite.
pub data Segment { line: Line, low: F64, high: F64 }

// The line's greatest value in this segment.
pub fn Segment.peak(self) -> F64 {
  @line.at(if @line.slope > 0.0 { @high } else { @low })
}

// The log of the area under exp(line).
pub fn Segment.log_area(self) -> F64 {
  if @low == @high { return -infinity }
  peak = @peak()
  if not peak.is_finite() { return peak }
  if @is_level() { return peak + (@high - @low).ln() }
  peak + (-(-@fall()).expm1()).ln() - @line.slope.abs().ln()
}

// Returns the place that has this share of a finite area between it and the segment's higher end.
// A uniform share gives a draw from exp(line).
pub fn Segment.place(self, share: F64) -> F64 {
  distance = if @is_level() {
    share * (@high - @low)
  } else {
    -(share * (-@fall()).expm1()).log1p() / @line.slope.abs()
  }

  // Rounding can carry the far end a little too far.
  if @line.slope > 0.0 { max(@high - distance, @low) } else { min(@low + distance, @high) }
}

fn Segment.fall(self) -> F64 { @line.slope.abs() * (@high - @low) }

// Whether the density is the same at both ends, as far as a float can tell.
fn Segment.is_level(self) -> Bool { @line.slope == 0.0 or @fall() < F64.epsilon() }

// The log of the sum of some areas, given their logs.
pub fn log_sum(logs: [F64]) -> F64 {
  largest = logs.max() else return -infinity
  if not largest.is_finite() { return largest }

  var sum = 0.0
  for log in logs { sum += (log - largest).exp() }
  largest + sum.ln()
}
