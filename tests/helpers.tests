// Ways to look at an envelope or a chain, and states that several tests start from.

import ars { Bounds, Chain, Envelope, Figures }
import ./basics { TimedOut, bell }
import ./numbers { Numbers }

// How a bend's sentence ends if rounding may explain it.
pub const advice =
  "; rounding in a long sum may explain it: try Rounding \{ relative: 1e-10 } in the options"

// All six figures. The first four are about proposals, and the last two about evaluations.
pub fn counts(figures: Figures) -> [Int; 6] {
  [
    figures.proposals,
    figures.accepted,
    figures.rejected,
    figures.squeezed,
    figures.evaluations,
    figures.start_evaluations,
  ]
}

pub fn present(chain: Chain) -> Envelope { chain.envelope else panic("there's no curve") }

// On a new bell, these give two draws for no evaluation, and then a proposal at 1.2402.
const three_proposals = [0.5, 0.75, 0.1, 0.5, 0.25, 0.01, 0.5, 0.5, 0.2]

fn time_out_on_third(x: F64) -> F64 {
  expect x.round_to(4) == 1.2402
  fail TimedOut {}
}

// An envelope that has kept the draws 0.7147 and 1.656, and has a proposal waiting at 1.2402.
pub fn interrupted_envelope() -> Envelope {
  var envelope = Envelope.new(bell, Bounds {}), numbers = Numbers.of(three_proposals)
  expect envelope.draw(3, time_out_on_third, () => numbers.next()) fails TimedOut {}
  envelope
}

// A chain whose present envelope is in that same state.
pub fn interrupted_chain() -> Chain {
  var chain = Chain.new(), numbers = Numbers.of(three_proposals)
  chain.move(bell, Bounds {})
  expect chain.draw(3, time_out_on_third, () => numbers.next()) fails TimedOut {}
  chain
}
