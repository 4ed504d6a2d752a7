// What the scripts in test/ share with the tests. A script can't import a .tests file.

pub const infinity = F64.infinity()

// The log of a standard normal density.
pub fn bell(x: F64) -> F64 { -x * x / 2.0 }

// How a caller's density fails.
pub data TimedOut {}

pub fn check_time(began: MonotonicTime, longest: Duration) {
  if Clock.monotonic() - began > longest { panic("the script has taken over {longest}") }
}
