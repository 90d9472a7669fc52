// The warning that counts, or the yeses in a table's rows, vary more than the model allows.

part of model

// The outcomes have `dispersion` times the variance that the model assumes, so its intervals are
// too narrow by about the square root of that, and its p-values are too small. That's the model's
// own `dispersion()`, except that rows which can hardly show how outcomes vary count for less.
// `p_value` is roughly the chance of so much variation if the model were true.
pub data Overdispersion { dispersion: F64, p_value: F64, family: Family = :poisson }

Overdispersion is Shown {
  fn text(self) -> Text {
    times = "{@dispersion.to_fixed(2)} times as much as a"
    cause = if @family == :logistic {
      "the yeses vary between rows {times} logistic model allows"
    } else {
      "the counts vary {times} Poisson model allows"
    }

    "{cause}, so its intervals are too narrow and its p-values too small"
  }
}

const warning_level = 0.05

// Returns a warning if counts, or the yeses in a table's rows, vary more than chance explains. A
// single yes or no has no room to vary more, and a gamma model estimates its own dispersion.
// There's none either if the rows are too small, for so many predictors, to tell.
pub fn Model.overdispersion(self) -> Overdispersion? {
  // Nobody is told that outcomes vary too much when they vary less than the model allows.
  claim if result is some(warning) {
    (@family() == :poisson or (@family() == :logistic and @has_groups()))
      and warning.family == @family()
      and @residual_degrees() > 0
      and warning.dispersion > 1.0
      and warning.p_value < 0.05
  }

  // Where no row counts for less, the figure is the model's own.
  claim if result is some(warning) and @expects_five_in_each_row() {
    identical(some(warning.dispersion), @dispersion())
  }

  if @residual_degrees() <= 0 { return none }
  found = match @family() {
    :poisson => try @count_variation()
    :logistic if @has_groups() => try (@refit_on_groups() else self).yes_variation()
    :logistic | :gamma => return none
  }

  if found.dispersion > 1.0 and found.p_value < warning_level { found } else { none }
}

// Whether the row expects at least five events, or five yeses and five noes, which takes ten cases.
spec fn expects_five(family: Family, size: F64, linear: F64) -> Bool {
  size * likelihood.mean(family, linear) >= 5.0
    and if family == :logistic {
      size >= 10.0 and size * likelihood.mean(family, -linear) >= 5.0
    }
}

spec fn Model.expects_five_in_each_row(self) -> Bool {
  linears = @problem.linear_predictors(@descent.coefficients)
  linears.size == @problem.sizes.size
    and every row, size in @problem.sizes { expects_five(@family(), size, linears[row]) }
}

fn Model.has_groups(self) -> Bool { @problem.sizes.any(size => size >= 2.0) }

// The sums for Farrington's (1996) form of Pearson's test. For rare events, Pearson's own statistic
// varies far more than chi-square, and would warn about many models that are right.
//
// A row that expects almost no events can hardly show how outcomes vary, and many such rows would
// drown the others. So each row's term is weighted, to give it only its share of a row's variance.
// If every share is 1, `degrees` is the residual degrees and `scale` is 1, as in the plain test.
//
// The test allows for each row's leverage as if the model were linear. `overfit` is roughly what
// that leaves in `excess`, where a row is so small that its fitted logarithm is uncertain.
data Tally {
  whole_rows: Int = 0,
  pearson: F64 = 0.0,
  excess: F64 = 0.0,
  degrees: F64 = 0.0,
  skew: F64 = 0.0,
  overfit: F64 = 0.0,
}

// A row's fitted logarithm counts as having at most this variance, so that a few rows which expect
// next to nothing can't make the data look thin.
const most_uncertainty = 2.0

// `pearson` has been weighted by the share, and `excess` by its square root.
fn Tally.add(edit self, share: F64, leverage: F64, variance: F64, pearson: F64, excess: F64) {
  if share == 1.0 { @whole_rows += 1 }
  @pearson += pearson
  @excess += excess
  @degrees += share * (1.0 - leverage)
  @skew += share * share.sqrt() * (1.0 - leverage)
  @overfit += share.sqrt() * leverage * (1.0 - leverage)
    * min(leverage / variance, most_uncertainty)
}

// A model with up to this many predictors is never too thin for the warning.
const few_predictors = 3

// Whether overfitting is large beside chance, and could also account for the excess. The two
// factors are from simulations, and keep true models to about 1 warning in 9 at worst.
fn Model.is_too_thin(self, tally: Tally) -> Bool {
  @scalings.size > few_predictors
    and tally.overfit > 0.5 * tally.degrees.sqrt()
    and tally.overfit > 0.2 * tally.excess
}

// If the model is true, `excess` averages 0. It's compared with the chi-square that has the same
// variance and skew, once that's scaled and moved. Returns none if the data is too thin to tell.
fn Model.variation(self, tally: Tally, least_degrees: F64 = 0.0) -> Overdispersion? {
  if @is_too_thin(tally) { return none }

  scale = tally.skew / tally.degrees
  matched = max(tally.degrees / (scale * scale), least_degrees)
  p_value = distributions.chi_square_tail(matched + tally.excess / scale, matched)

  // If every row counts in full, the model has the same figure, without the leverages' rounding.
  own = if tally.whole_rows == @problem.sizes.size { @dispersion() } else { none }
  Overdispersion {
    dispersion: own else (tally.pearson / tally.degrees),
    p_value,
    family: @family(),
  }
}

// A row that expects less than one event counts as that much of a row.
fn Model.count_variation(self) -> Overdispersion? {
  spec is_plain = @family() == :poisson and @expects_five_in_each_row()
  claim if result is some(found) {
    found.family == @family()
      and if is_plain and @dispersion() is some(own) { identical(found.dispersion, own) }
  }

  var tally = Tally {}
  for row, linear in @problem.linear_predictors(@descent.coefficients) {
    invariant if is_plain { tally.whole_rows == row }

    count = @problem.outcomes[row]
    mean = max(@problem.sizes[row] * linear.exp(), F64.smallest_normal())
    square = (count - mean) * (count - mean)
    leverage = @leverage(row, mean)
    share = min(mean, 1.0)
    prove if is_plain { expects_five(:poisson, @problem.sizes[row], linear) }
    weight = share.sqrt()
    excess = (square - count) * (weight / mean) + weight * leverage
    tally.add(share, leverage, mean, square * (share / mean), excess)
  }

  @variation(tally)
}

// What all the rows of size 1 weigh together in `refit_on_groups`, in cases.
const faint_weight = 1e-3

// Rows of size 1 could drag the fit away from the others, and so bring the warning or hide it. This
// fits again with next to no weight on them. They aren't dropped, since the others alone might be
// separated, or leave a predictor redundant. Returns none if there are no such rows, or if that fit
// doesn't converge, and the model's own is then the best that there is.
fn Model.refit_on_groups(self) -> Model? {
  claim if result is some(refit) { refit.family() == @family() and @problem.sizes.has(1.0) }

  singles = @problem.sizes.count(size => size == 1.0)
  if singles == 0 { return none }

  var problem = copy @problem
  for row, size in @problem.sizes {
    if size == 1.0 {
      problem.sizes[row] = faint_weight / F64(singles)
      problem.outcomes[row] *= problem.sizes[row]
    }
  }

  descent = solver.solve(problem, default_max_steps) catch NotConverged(_) { return none }
  assemble(@scalings, problem, descent, @skipped)
}

// A row that expects fewer yeses than this, or fewer noes, expects almost none.
const almost_none = 0.01

// Rows of size 1, and rows that expect almost no yeses or noes, are left out. Any other that
// expects less than one counts as the square of that, so that a chance pair of yeses brings no
// warning. Returns none if no row is left, or the data is too thin.
fn Model.yes_variation(self) -> Overdispersion? {
  spec is_plain = @family() == :logistic and @expects_five_in_each_row()
  claim if result is some(found) {
    found.family == @family()
      and if is_plain and @dispersion() is some(own) { identical(found.dispersion, own) }
  }

  var tally = Tally {}
  for row, linear in @problem.linear_predictors(@descent.coefficients) {
    invariant if is_plain { tally.whole_rows == row }

    (yeses, size) = (@problem.outcomes[row], @problem.sizes[row])
    (yes, no) = (likelihood.mean(:logistic, linear), likelihood.mean(:logistic, -linear))
    weight = min(min(size * yes, size * no), 1.0)
    if size < 2.0 or weight < almost_none { continue }

    variance = likelihood.information(:logistic, size, linear)
    leverage = @leverage(row, variance)
    pearson = likelihood.pearson(:logistic, yeses, size, linear)
    tilt = (no - yes) * likelihood.score(:logistic, yeses, size, linear) / variance

    // A small row has less room to vary than a count, so its term is stretched to match one.
    expected = 1.0 - leverage * ((size - 1.0) / (size - leverage))
    excess = (pearson - tilt - expected) * (size / (size - 1.0)).sqrt()
    tally.add(weight * weight, leverage, variance, weight * weight * pearson, weight * excess)
  }

  // The rows that were left out may hold nearly all the degrees of freedom, and a chi-square with a
  // sliver of one takes any misfit at all for a surprise.
  if tally.degrees > 0.0 { @variation(tally, least_degrees: 1.0) } else { none }
}

// Nearer to 1 than this, what a leverage leaves of a row's degree of freedom is rounding error.
const most_leverage = 1.0 - 1e-8

// How much of its degree of freedom the fit takes from a row that has this weight.
fn Model.leverage(self, row: Int, weight: F64) -> F64 {
  root = weight.sqrt()
  spread = @information.spread(@problem.columns.map(column => root * column[row]))
  min(spread * spread, most_leverage)
}
