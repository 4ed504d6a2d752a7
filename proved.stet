// This file is only here for its proofs. A claim can't see the calls of a closure, so these laws
// give the package a density and random numbers that come from ports, and may be anything.

import ./ars { Bounds, Envelope, Options, Sample }

pub port Density {
  log_at(x: F64) -> F64
}

pub port Uniform {
  next() -> F64
}

pub fn sample(count: Size, bounds: Bounds, options: Options) -> Sample {
  claim before Density.log_at(x) { bounds.low < x < bounds.high }
  claim terminates

  ars.sample(count, x => Density.log_at(x), bounds, () => Uniform.next(), options)
}

pub fn start(bounds: Bounds, options: Options) -> Envelope {
  claim before Density.log_at(x) { bounds.low < x < bounds.high }
  claim Density.log_at.calls.size <= max(options.max_start_evaluations, 0)
  claim terminates

  Envelope.new(x => Density.log_at(x), bounds, options)
}

pub fn draw(edit envelope: Envelope, count: Size) -> List<F64> {
  claim before Density.log_at(x) { (old envelope).bounds.low < x < (old envelope).bounds.high }
  claim terminates

  envelope.draw(count, x => Density.log_at(x), () => Uniform.next())
}

pub fn draw_one(edit envelope: Envelope) -> F64 {
  claim before Density.log_at(x) { (old envelope).bounds.low < x < (old envelope).bounds.high }
  claim terminates

  envelope.draw_one(x => Density.log_at(x), () => Uniform.next())
}
