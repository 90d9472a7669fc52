# Notes

## Open questions
- **What does an exposure mean for a yes-or-no outcome?** SPEC.md offers exposures without tying them to a family. Here they multiply the odds, as they multiply a Poisson or gamma mean. They are never a number of trials, and never a weight.
- **Should a separated fit still return numbers?** SPEC.md only says that it's never called converged. Here it fails, and returns no coefficients, since any finite ones would depend on when the search was stopped.

## Rules that always hold
1. An outcome that's impossible for the family is never fitted. I'm told the number of every such row, and of no other.
2. If one predictor perfectly separates yes from no, I'm told its name, and the fit is never called converged.
3. Deviance never rises from one accepted step to the next.
4. A fit that's called converged has the coefficients that fit best. Data that drives a coefficient to infinity never gets one.
5. The unit that I measure exposure in changes the baseline, and no other ratio or prediction.
6. I'm warned when my counts vary more than the model allows, and seldom when they don't.
