// A chain of normal curves that's taken through generated steps, and watched from outside.

import ars { Bounds, Chain }
import random
import ./basics { TimedOut, bell }

pub type Step =
  | move(Mean, Behavior)
  | move_to_empty_bounds
  | draw(u8, Behavior)
  | draw_one(Behavior)
  | draw_with_bad_number

// A peak's place, in deviations from the origin.
pub type Mean = i8

// What a step's density does. It can go wrong at one of the step's first four calls.
pub type Behavior = works | times_out(CallNumber) | is_invalid(CallNumber)
pub type CallNumber = Int where 1 <= it <= 4

// What all of the chain's curves have in common. Each has a low bound this far below its peak.
pub data Curves { origin: F64, deviation: F64, reach_below: F64 = F64.infinity() }

// All that a chain's user can see of it but the figures.
pub data Seen {
  asked: List<F64> = [],
  // How many valid random numbers it has taken.
  numbers: Int = 0,
  draws: List<F64> = [],
  failures: List<Text> = [],
}

pub data Watched {
  curves: Curves,
  rng: random.Rng,
  chain: Chain = Chain.new(),
  // Where the peak of the latest move's curve is.
  peak: F64 = 0.0,
  seen: Seen = Seen {},
}

pub fn Watched.make(edit self, step: Step) {
  var density = Density { peak: @peak, deviation: @curves.deviation }
  {
    match step {
      :move(mean, behavior) => {
        @peak = @curves.origin + @curves.deviation * F64(mean)
        density.peak = @peak
        @chain.move(x => density.at(x, behavior), Bounds { low: @peak - @curves.reach_below })
      }
      :move_to_empty_bounds =>
        @chain.move(x => density.at(x, :works), Bounds { low: 0.0, high: 0.0 })
      :draw(count, behavior) => @seen.draws += @chain.draw(
        count,
        x => density.at(x, behavior),
        () => next_number(edit @rng, edit @seen.numbers),
      )
      :draw_one(behavior) => @seen.draws.push(
        @chain.draw_one(
          x => density.at(x, behavior),
          () => next_number(edit @rng, edit @seen.numbers),
        )
      )
      :draw_with_bad_number =>
        @seen.draws.push(@chain.draw_one(x => density.at(x, :works), () => 2.0))
    }
  } catch failure {
    @seen.failures.push("{failure}")
  }

  @seen.asked += density.asked
}

// The density during one step.
data Density { peak: F64, deviation: F64, asked: List<F64> = [] }

fn Density.at(edit self, x: F64, behavior: Behavior) -> F64 {
  @asked.push(x)
  match behavior {
    :times_out(call) if @asked.size == call => fail TimedOut {}
    :is_invalid(call) if @asked.size == call => F64.nan()
    else => bell((x - @peak) / @deviation)
  }
}

fn next_number(edit rng: random.Rng, edit numbers: Int) -> F64 {
  numbers += 1
  rng.float()
}
