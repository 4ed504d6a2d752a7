# Notes

## Rules that must always hold
They hold for an envelope, and for each curve of a chain.

1. My draws follow my density: the upper envelope is never below it, and the lower one is never above it. A chain's past only changes where its search looks, so no value, zero, kept draw or waiting proposal carries over.
2. Every call ends, with the reason that there are no draws or with as many as I asked for. They're all strictly inside my bounds, and my density is never called outside them.
3. No evaluation is wasted. A proposal that the lower envelope accepts costs me none. Each one is kept, even at a coarse peak, and tightens the envelopes, and none loosens them by more than rounding.
4. Whatever fails, and after any reset, accepted and rejected proposals add up to those made, and the evaluations match the calls that my density really got since the last reset. That includes a chain's totals.
5. If evaluated points bend upward beyond rounding, I get those points and no more draws, not even those that the call had already made. A curve that bends only downward is never accused of it, so long as its values are within the rounding. If such a curve is a sum of up to 900,000 accurate terms of one sign, I'm never told of a bend without being told to try more rounding.
6. However often my density fails, retrying gives just what I'd have got without the failures. That goes for a repeated move, and for all the draws that one envelope hands me, joined in order.
7. A density that's too narrow for floats is refused, and never drawn with the wrong weights.
8. A reset of the figures never fails, and changes no draw and no call of my density or of my random numbers.
9. Wherever a random number of 0 or 1 comes, it reaches no further into a tail than one that's 2^-53 from that end.
10. The same random numbers give the same draws and figures however they're split among calls. They also do in every version, unless a proposal's second number is 1 or its third is under 2^-53.
11. I can add the package as README.md says, with no error, and release a program that uses any of its calls with no further step, whether or not my density can fail.

## Other rules
### The curve
- "Single-peaked" means that the log bends only downward. A single peak with heavy tails, such as Student's t, is reported as bending upward.
- Zero density beyond the outer points narrows the upper envelope and leaves the lower one as it was. Between two points it's a bend. The lowest float counts as zero density, like negative infinity.
- The density is never evaluated beyond half of the largest float. One that would need it is `too_wide`.

### The search for starting points
- It goes on until the lower envelope has a tenth of the upper one's area, and spends nothing on looking for distant bends.
- A guess on or outside the bounds stands for the nearer end.
- If the density is zero at the guess, the search tries places on both sides. They're spaced by `scale`, by the distance to a finite bound, or by each in turn if that bound is more than a scale away.
- It ends with `too_narrow` as soon as overflowing slopes are sure to keep it from finishing. If it reaches its limit, the reason is `too_narrow` and not `no_start` when its points show a width of about 1e-307 or less.

### Drawing
- A proposal counts as rejected if its evaluation shows a bend, or if it rounds onto a bound.
- The run of rejections that ends in `stuck` carries on across a failure of the density, even if the figures are then reset. After any other failure it starts again.
- If `uniform` fails or gives a bad number, those already taken for that proposal are dropped.
- A `Problem` from a density that itself draws is the caller's own failure. It doesn't stop an envelope, and isn't a refusal of a move.

### Chains
- A later move's guess is the median of the last curve's lower envelope, as it stood after its draws, and its scale is the distance between that envelope's quartiles. So on a lopsided curve it looks a little to the heavy side of the peak, and never on a bound.
- After the density fails during a move, the next move looks in the same place, even if it's to another curve.
- Even `invalid_bounds`, which evaluates nothing, sends a chain back to its guess and scale. `stuck` and a bad random number don't.
- A curve that has stopped for good stays the chain's present one until the next move, so drawing gives its problem and not `no_curve`.
- With no curve, even a call for no draws fails.
