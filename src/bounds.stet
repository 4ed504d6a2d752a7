import ./floats { infinity }

// The ends of a density's range. They aren't part of it, so ln(x) can have a low bound of 0.
pub data Bounds { low: F64 = -infinity, high: F64 = infinity }

pub fn Bounds.contains(self, x: F64) -> Bool { @low < x < @high }

pub spec fn Bounds.covers(self, inner: Bounds) -> Bool { @low <= inner.low and inner.high <= @high }
