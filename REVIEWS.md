# Reviews

## 2027-01-08, of 2cb5817

### Bug: a random number of exactly 1 gives a draw a thousand widths from the peak
- **Input.** `sample(1, x => -1000.0 * x.abs(), Bounds {}, uniform)`, with the default options, and the random numbers 0.75, 1 and 0.5.
- **Right answer.** A draw within about 0.037 of 0, or a rejected proposal. README.md allows numbers from 0 to 1, and says that "no random number, even 0 or 1, reaches further into a tail than it should". NOTES.md puts the limit at about 1e-16 of the area. With the float just below 1 in its place, the draw is 0.0367.
- **What it did.** It returned 1, where the density is e^-1000 of its peak, with no warning. A chain does the same, and so does `-1000 |x| - x²/2`, as in a Bayesian lasso. For `-1e6 |x|` it also returns 1. For `-1000 x` above 0, with a guess of 0.001, it returns 0.501.
- **A real source meets it** if its numbers are coarse enough to reach 1. With `rng = random.new(2)` and `() => F64(F32(rng.float()))`, three million draws from the first curve include one of exactly 1, and all the others are within 0.02 of 0. Their deviation is 0.00153, where 0.00141 is right. Plain `rng.float()` is too fine for this to matter.
- **A third number of exactly 0 reaches too far as well.** For -x²/2, the numbers 0.01, 0.999 and 0 give -14.8155, beyond which there's about 1e-49 of the density.

### The proofs don't pass with today's toolchain
With stet 20270105-b000e3838, `stet prove` on a clean clone ends as inconclusive. Its search reaches its limit on the claim at src/envelope.stet:40, for `Envelope.decide` as test/long_search.stet uses it, and it stops before proved.stet. It finds no counterexample. `grade notes` reports that `stet prove --thorough` fails too. This will hold up the next change, though users can still add the package and release with it.

### For the owner to decide
- **Adding the package is slow, and README.md doesn't warn of it.** The first `stet add` took 14 minutes, on four cores that other jobs shared. Releasing a small program with a chain then took 3 more.

README.md warns of the rest, and the tickets accept all but the floor. Each was tried, and could still hurt a user.
- **A second peak is missed silently.** From two equal normals 12 deviations apart, 1,000 calls of 1,000 draws reported no bend, and gave no draw from the second. The same goes for two flat stretches with zeros between them.
- **A floor gives uniform draws silently.** With a normal at 700, `(pdf + 1e-300).ln()` and bounds of 0 and 1000, the draws average 496.
- **Retrying a chain's draw by moving again biases it.** If a normal fails half of the time, 26.1% of the draws are beyond one deviation, where 31.7% should be.
- **With coarse rounding, time grows as the square of the draws.** With `absolute: 0.01`, a normal took 0.9 s for 100,000 draws, and 132 s for a million. A million from `1e9 * x.ln() - x` took 289 s. The machine was busy.

### Tried, with no other bug found
- 120,000 random curves of 14 shapes, including cliffs, walls, flat tops and sharp peaks. Their widths ran from 1e-140 to 1e140, with random bounds, offsets and hints, from new chains and reused ones. For each that started, 1,000 draws matched a numerical distribution, and the envelopes enclosed the curve. The refusals were all for hints that were far off.
- A chain's cost on 16 series of close curves (3.9 to 6.3 evaluations), and README.md's figures for far jumps and for ten million draws.
- A reset with a proposal waiting, a density that fails with a `Problem`, one that itself calls `sample`, and a list of chains in a released program.
- F32 values, large constant terms, bounds that are very close or NaN, and curves that never fall away or that bend upward.
- `slow/ship.sh`, which passed in 35 minutes on the busy machine.
