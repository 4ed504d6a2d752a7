# Reviews

## 2027-01-08, of 2cb5817

### Bug: a random number of exactly 1 gives a draw a thousand widths from the peak
- **Input.** `sample(1, x => -1000.0 * x.abs(), Bounds {}, uniform)`, with the default options, and the random numbers 0.75, 1 and 0.5.
- **Right answer.** A draw within about 0.037 of 0, or a rejected proposal. README.md allows numbers from 0 to 1, and says that "no random number, even 0 or 1, reaches further into a tail than it should". NOTES.md puts the limit at about 1e-16 of the area. With the float just below 1 in its place, the draw is 0.0367.
- **What it did.** It returned 1, where the density is e^-1000 of its peak, with no warning. A chain does the same, and so does `-1000 |x| - x²/2`, as in a Bayesian lasso. For `-1e6 |x|` it also returns 1. For `-1000 x` above 0, with a guess of 0.001, it returns 0.501.
- **A real source meets it** if its numbers are coarse enough to reach 1. With `rng = random.new(2)` and `() => F64(F32(rng.float()))`, three million draws from the first curve include one of exactly 1, and all the others are within 0.02 of 0. Their deviation is 0.00153, where 0.00141 is right. Plain `rng.float()` is too fine for this to matter.
- **A third number of exactly 0 reaches too far as well.** For -x²/2, the numbers 0.01, 0.999 and 0 give -14.8155, beyond which there's about 1e-49 of the density.

### The proofs don't pass with today's toolchain
With stet 20270105-b000e3838, `stet prove` on a clean clone ends as inconclusive. Its search reaches its limit on the claim at src/envelope.stet:40, for `Envelope.decide` as test/long_search.stet uses it, and it stops before proved.stet. It finds no counterexample. `grade notes` reports that `stet prove --thorough` fails too. This will hold up the next change, though users can still add the package and release with it.

### For the owner to decide
- **Adding the package is slow, and README.md doesn't warn of it.** The first `stet add` took 14 minutes, on four cores that other jobs shared. Releasing a small program with a chain then took 3 more.

README.md warns of the rest, and the tickets accept all but the floor. Each was tried, and could still hurt a user.
- **A second peak is missed silently.** From two equal normals 12 deviations apart, 1,000 calls of 1,000 draws reported no bend, and gave no draw from the second. The same goes for two flat stretches with zeros between them.
- **A floor gives uniform draws silently.** With a normal at 700, `(pdf + 1e-300).ln()` and bounds of 0 and 1000, the draws average 496.
- **Retrying a chain's draw by moving again biases it.** If a normal fails half of the time, 26.1% of the draws are beyond one deviation, where 31.7% should be.
- **With coarse rounding, time grows as the square of the draws.** With `absolute: 0.01`, a normal took 0.9 s for 100,000 draws, and 132 s for a million. A million from `1e9 * x.ln() - x` took 289 s. The machine was busy.

### Tried, with no other bug found
- 120,000 random curves of 14 shapes, including cliffs, walls, flat tops and sharp peaks. Their widths ran from 1e-140 to 1e140, with random bounds, offsets and hints, from new chains and reused ones. For each that started, 1,000 draws matched a numerical distribution, and the envelopes enclosed the curve. The refusals were all for hints that were far off.
- A chain's cost on 16 series of close curves (3.9 to 6.3 evaluations), and README.md's figures for far jumps and for ten million draws.
- A reset with a proposal waiting, a density that fails with a `Problem`, one that itself calls `sample`, and a list of chains in a released program.
- F32 values, large constant terms, bounds that are very close or NaN, and curves that never fall away or that bend upward.
- `slow/ship.sh`, which passed in 35 minutes on the busy machine.

## 2027-01-08, of c08e1e9 (a second review)

### Bug: a sum over many tied observations is accused of bending upward
- **Input.** The usual likelihood for a median, over a million ratings from 1 to 5, with the default options:
  ```stet
  fn log_density(x: F64) -> F64 {
    var total = 0.0
    for i in 0..1_000_000 { total -= (F64(i % 5 + 1) - x).abs() }
    total
  }
  ```
  With `rng = random.new(0)`, call `sample(1000, log_density, Bounds {}, () => rng.float())`.
- **Right answer.** 1,000 draws close to 3. Every term bends only downward, and by rule 5 of NOTES.md such a curve is never accused. README.md does warn of inexact formulas, but `stet doc ars.Rounding` tells users that "the defaults cover a sum of about a million terms".
- **What it did.** It gave no draws, and failed with "the log density bends upward: (2.9999940076632803, -1200001.1984712034) is below the line from (2.9999847412109375, -1200003.0517578125) to (2.9999976574145353, -1200000.4685180534)". Of the seeds 0 to 99, 89 fail with a bend, in a released program too.
- **A tenth of the terms is enough.** With `i % 2` as the data, a single draw fails for 6 of those seeds at 100,000 terms, and for 33 at 200,000.
- **A smooth curve meets it too,** with its peak on a bound. A million terms of `-(F64(i % 2) + x).powi(2) / 2.0`, with a low bound of 0, fail for 97 of the seeds, in 1,000 draws.
- **Where it stops.** No sum of distances failed at 80,000 terms or fewer, on data with no ties, or with `relative: 1e-10`. It's a false refusal, and no wrong draw was seen. The owner said in an earlier ticket (600e972) that the default rounding stays, so changing that is for the owner to decide.

### The gate passes
On a clean clone and an idle machine, with the same stet 20270105-b000e3838, `.ci/run` passed in 13 minutes and changed no file. So the failure of `stet prove --thorough` above didn't recur. Plain `stet prove` wasn't tried again. The claims at src/envelope.stet:115 and :165 are proved "only by the longer search". The first `stet add` took 8 minutes, beside other jobs, and later ones a second or less.

### Tried, with no other bug found
- 166,600 starts and their draws, for 14 shapes at round places and widths, so that points tie or land exactly on peaks, corners and walls. Bounds included the largest floats, and scales were up to 1e20 times off. No draw was far out, and the envelopes enclosed each curve. The only refusals were 774 of `no_density`, with no hints, and 7 bends on walls so steep that the formula's own error was beyond `rounding`.
- Six exact distributions, by ten million draws from one envelope, 500,000 first draws, and 500,000 from a chain with `absolute: 0.2`. Each matched, also in its outer 100 draws on each side, and no draw was correlated with the last.
- Guesses one float from a bound, scales from 5e-324 to 1e308, a bound of -0, normals cut off up to 100,000 deviations out, the largest limit on evaluations, terms of 1e8 that cancel, and `upper` and `lower` at infinity and NaN. Only absurd options gave a wrong reason: a standard normal is `too_wide` with a scale of 1e308, and `too_narrow` with `relative: 2.0`.
- A chain's cost on 640 series of lopsided or cut-off curves. It passed 5.5 only beside a wall, as README.md allows. The worst was 6.65, for `x / 99 - e^x` sliding by a deviation each time, a little over README.md's 6.5.
- Chains, and copies of one envelope, in tasks that run at once. With two kinds of failure, retries and resets, a chain gave the same draws as with none.
- Releasing eight programs that `slow/ship.sh` doesn't have, in projects that add the package. One was test/long_search.stet, whose proof failed in the review above. Each took one to five minutes.
