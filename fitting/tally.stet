// Farrington's (1996) form of Pearson's test. For rare events, Pearson's own statistic varies far
// more than chi-square, and would warn about many models that are right.
//
// A row that expects almost no events can hardly show how outcomes vary, and many such rows would
// drown the others. So each row's term is weighted, to give it only its share of a row's variance.
// If every share is 1, this is the plain test.

import ./distributions { chi_square_tail }

// One row's part in the test, before it's weighted.
pub data Term {
  // How much of a row it counts as, from 0 to 1.
  share: F64,
  // How much of its degree of freedom the fit takes.
  leverage: F64,
  // The variance that the model gives its total.
  variance: F64,
  // The square of its total's distance from its mean, over that variance.
  pearson: Quotient,
  // How far that is above what a true model would give.
  excess: Quotient,
}

// `dividend / divisor + addend`. It's only divided once it's weighted, since it would overflow in a
// row that expects next to nothing.
pub data Quotient { dividend: F64, divisor: F64 = 1.0, addend: F64 = 0.0 }

fn Quotient.times(self, weight: F64) -> F64 { @dividend * (weight / @divisor) + weight * @addend }

// The sums of the weighted terms. `whole_rows` counts those whose share is 1.
//
// The test allows for each row's leverage as if the model were linear. `overfit` is roughly what
// that leaves in `excess`, where a row is so small that its fitted logarithm is uncertain.
pub data Tally {
  whole_rows: Int = 0,
  pearson: F64 = 0.0,
  excess: F64 = 0.0,
  degrees: F64 = 0.0,
  skew: F64 = 0.0,
  overfit: F64 = 0.0,
}

// A row's fitted logarithm counts as having at most this variance, so that a few rows which expect
// next to nothing can't make the data look thin.
const most_uncertainty = 2.0

pub fn Tally.add(edit self, term: Term) {
  Term { share, leverage, variance, pearson, excess } = term
  if share == 1.0 { @whole_rows += 1 }
  @pearson += pearson.times(share)
  @excess += excess.times(share.sqrt())
  @degrees += share * (1.0 - leverage)
  @skew += share * share.sqrt() * (1.0 - leverage)
  @overfit += share.sqrt() * leverage * (1.0 - leverage)
    * min(leverage / variance, most_uncertainty)
}

// Whether any row was counted.
pub fn Tally.has_rows(self) -> Bool { @degrees > 0.0 }

pub fn Tally.dispersion(self) -> F64 { @pearson / @degrees }

// If the model is true, `excess` averages 0. It's compared with the chi-square that has the same
// variance and skew, once that's scaled and moved, but that has at least `least_degrees`.
pub fn Tally.p_value(self, least_degrees: F64) -> F64 {
  scale = @skew / @degrees
  matched = max(@degrees / (scale * scale), least_degrees)
  chi_square_tail(matched + @excess / scale, matched)
}

// Overfitting is large beside chance if it's over this share of the square root of the degrees of
// freedom, and could account for the excess if it's over this share of that. Both shares are from
// simulations, and keep true models to about 1 warning in 9 at worst.
const share_of_chance = 0.5
const share_of_excess = 0.2

// Whether overfitting is large beside chance, and could also account for the excess.
pub fn Tally.is_overfitted(self) -> Bool {
  @overfit > share_of_chance * @degrees.sqrt() and @overfit > share_of_excess * @excess
}
