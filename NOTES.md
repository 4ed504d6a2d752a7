# Notes

## Open questions about the spec
- Should the advice on rounding reach a little past 1e-10? A million additions can be off by 1.11e-10, if all round the same way and the total is just over a power of two. So rule 18 is only sure up to about 900,000 terms. For example, start from -2^30 and subtract |0.3 - x| a million times. The defaults refuse that with the advice, but `relative: 1e-10` refuses it too, with none, and 2e-10 draws it. For now the limit is 1e-10, since the owner asked that every other bend's sentence stay as it is.

## Rules that must always hold
1. My draws follow my density: the upper envelope is never below it, and the lower one is never above it.
2. I get as many draws as I asked for, all strictly inside my bounds, and my density is never called outside them.
3. A proposal that the lower envelope accepts costs me no evaluation.
4. Accepted and rejected proposals add up to those made, even after a failure or a reset.
5. If evaluated points bend upward beyond rounding, I get those points and no more draws, not even those that the call had already made. A curve that bends only downward is never accused of it, so long as its values are within the rounding.
6. No evaluation is wasted: each one is kept, even at a coarse peak, and tightens the envelopes, and none loosens them by more than rounding.
7. Every call ends, with draws or with the reason that there are none.
8. However often my density fails, the draws that one envelope hands me, joined in order, are exactly those that the same random numbers give when it never fails.
9. A density that's too narrow for floats is refused, and never drawn with the wrong weights.
10. I can add the package as README.md says, with no error, and release a program that uses any of its calls with no further step, whether or not my density can fail.
11. Whatever curves a chain had before, each draw follows the present one exactly. The past only changes where the search looks: no value, zero, kept draw or waiting proposal carries over.
12. A chain's totals match the calls that my density really got since the last reset, and its accepted and rejected proposals add up to those made, whatever fails.
13. If my density fails during a move, repeating the move gives just what I'd have got without the failure.
14. Rules 1 to 10 also hold for each curve of a chain, and for a program that uses one.
15. A reset of the figures never fails, and changes no draw and no call of my density or of my random numbers.
16. Wherever a random number of 0 or 1 comes, it reaches no further into a tail than one that's 2^-53 from that end.
17. The same random numbers give the same draws and figures in every version, unless a proposal's second number is 1 or its third is under 2^-53.
18. If my curve bends only downward, and is a sum of up to a million accurate terms of one sign, I'm never told of a bend without being told to try more rounding. See the open question.

## Other rules
- "Single-peaked" means that the log bends only downward. A single peak with heavy tails, such as Student's t, is reported as bending upward.
- The search for starting points uses no random numbers, and goes on until the lower envelope has a tenth of the upper one's area. It spends nothing on looking for distant bends.
- The search ends with `too_narrow` as soon as overflowing slopes are sure to keep it from finishing. If it reaches its limit, the reason is `too_narrow` and not `no_start` when its points show a width of about 1e-307 or less.
- If the density is zero at the guess, the search tries places on both sides. They're spaced by `scale`, by the distance to a finite bound, or by each in turn if that bound is more than a scale away.
- Each proposal takes exactly three random numbers, so the same numbers give the same draws however they're split among calls.
- A proposal counts as rejected if its evaluation shows a bend, or if it rounds onto a bound.
- The run of rejections that ends in `stuck` carries on across a failure of the density, even if the figures are then reset. After any other failure it starts again.
- If `uniform` fails or gives a bad number, those already taken for that proposal are dropped.
- A bend, an invalid value or `too_wide` stops an envelope for good, and is kept in its `problem`. After a bad random number, `stuck` or a failure of the caller's own, it can still be used. That includes a `Problem` from a density that itself draws.
- Zero density beyond the outer points narrows the upper envelope and leaves the lower one as it was. Between two points it's a bend. The lowest float counts as zero density, like negative infinity.
- A guess on or outside the bounds stands for the nearer end.
- The density is never evaluated beyond half of the largest float. One that would need it is `too_wide`.
- A later move's guess is the median of the last curve's lower envelope, as it stood after its draws, and its scale is the distance between that envelope's quartiles. So on a lopsided curve it looks a little to the heavy side of the peak, and never on a bound.
- After the density fails during a move, the next move looks in the same place, even if it's to another curve. A `Problem` from a density that itself draws is such a failure, and not a refusal.
- Every refusal sends a chain back to its guess and scale, even `invalid_bounds`, which evaluates nothing. `stuck` and a bad random number don't.
- A curve that has stopped for good stays the chain's present one until the next move, so drawing gives its problem and not `no_curve`.
- With no curve, even a call for no draws fails.
- A draw that's kept, or a proposal that's waiting, when the figures are reset belongs to the time before, and only its later evaluations count. So more draws can be handed out than the figures show as accepted.
