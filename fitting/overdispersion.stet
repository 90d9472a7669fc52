// The warning that counts, or the yeses in a table's rows, vary more than the model allows.

part of model

// The outcomes have `dispersion` times the variance that the model assumes, so its intervals are
// too narrow by about the square root of that, and its p-values are too small. That's the model's
// own `dispersion()`, except that rows which can hardly show how outcomes vary count for less.
// `p_value` is roughly the chance of so much variation if the model were true.
pub data Overdispersion { dispersion: F64, p_value: F64, family: Family = :poisson }

Overdispersion is Shown {
  fn text(self) -> Text {
    times = "{@dispersion.to_fixed(2)} times as much as a"
    cause = if @family == :logistic {
      "the yeses vary between rows {times} logistic model allows"
    } else {
      "the counts vary {times} Poisson model allows"
    }

    "{cause}, so its intervals are too narrow and its p-values too small"
  }
}

const warning_level = 0.05

// Returns a warning if counts, or the yeses in a table's rows, vary more than chance explains. A
// single yes or no has no room to vary more, and a gamma model estimates its own dispersion.
// There's none either if the rows are too small, for so many predictors, to tell.
pub fn Model.overdispersion(self) -> Overdispersion? {
  // Nobody is told that outcomes vary too much when they vary less than the model allows.
  claim if result is some(warning) {
    (@family() == :poisson or (@family() == :logistic and @has_groups()))
      and warning.family == @family()
      and @residual_degrees() > 0
      and warning.dispersion > 1.0
      and warning.p_value < 0.05
  }

  // Where no row counts for less, the figure is the model's own.
  claim if result is some(warning) and @expects_five_in_each_row() {
    identical(some(warning.dispersion), @dispersion())
  }

  if @residual_degrees() <= 0 { return none }
  tally = match @family() {
    :poisson => @tally()
    :logistic if @has_groups() => (@refit_on_groups() else self).tally()
    :logistic | :gamma => return none
  }

  if not tally.has_rows() or @is_too_thin(tally) { return none }

  (dispersion, p_value) = (@quoted_dispersion(tally), tally.p_value(@least_degrees()))
  if not (dispersion > 1.0 and p_value < warning_level) { return none }
  Overdispersion { dispersion, p_value, family: @family() }
}

// Whether the row expects at least five events, or five yeses and five noes, which takes ten cases.
spec fn expects_five(family: Family, size: F64, linear: F64) -> Bool {
  size * likelihood.mean(family, linear) >= 5.0
    and if family == :logistic {
      size >= 10.0 and size * likelihood.mean(family, -linear) >= 5.0
    }
}

spec fn Model.expects_five_in_each_row(self) -> Bool {
  linears = @problem.linear_predictors(@descent.coefficients)
  linears.size == @problem.sizes.size
    and every row, size in @problem.sizes { expects_five(@family(), size, linears[row]) }
}

fn Model.has_groups(self) -> Bool { @problem.sizes.any(size => size >= 2.0) }

// A model with up to this many predictors is never too thin for the warning.
const few_predictors = 3

fn Model.is_too_thin(self, tally: Tally) -> Bool {
  @scalings.size > few_predictors and tally.is_overfitted()
}

// If every row counts in full, the model has the tally's figure, without the leverages' rounding.
fn Model.quoted_dispersion(self, tally: Tally) -> F64 {
  own = if tally.whole_rows == @problem.sizes.size { @dispersion() } else { none }
  own else tally.dispersion()
}

// The rows of yeses that are left out may hold nearly all the degrees of freedom, and a chi-square
// with a sliver of one takes any misfit at all for a surprise.
fn Model.least_degrees(self) -> F64 {
  if @family() == :logistic { 1.0 } else { 0.0 }
}

// Adds up the rows of a Poisson or a logistic model.
fn Model.tally(self) -> Tally {
  spec is_plain = @family() != :gamma and @expects_five_in_each_row()
  claim if is_plain { result.whole_rows == @problem.sizes.size }

  var tally = Tally {}
  for row, linear in @problem.linear_predictors(@descent.coefficients) {
    invariant if is_plain { tally.whole_rows == row }

    if @family() == :poisson {
      tally.add(@count_term(row, linear))
    } else if @yes_term(row, linear) is some(term) {
      tally.add(term)
    }
  }

  tally
}

// A row that expects less than one event counts as that much of a row.
fn Model.count_term(self, row: Int, linear: F64) -> Term {
  claim if expects_five(:poisson, @problem.sizes[row], linear) { result.share == 1.0 }

  count = @problem.outcomes[row]
  mean = max(@problem.sizes[row] * linear.exp(), F64.smallest_normal())
  square = (count - mean) * (count - mean)
  leverage = @leverage(row, variance: mean)
  Term {
    share: min(mean, 1.0),
    leverage,
    variance: mean,
    pearson: Quotient { dividend: square, divisor: mean },
    excess: Quotient { dividend: square - count, divisor: mean, addend: leverage },
  }
}

// A row that expects fewer yeses than this, or fewer noes, expects almost none.
const almost_none = 0.01

// Returns none for a row that's left out, which is one of size 1, or one that expects almost no
// yeses or noes. Any other that expects less than one counts as the square of that, so that a
// chance pair of yeses brings no warning.
fn Model.yes_term(self, row: Int, linear: F64) -> Term? {
  claim if expects_five(:logistic, @problem.sizes[row], linear) { result?.share == 1.0 }

  (yeses, size) = (@problem.outcomes[row], @problem.sizes[row])
  (yes, no) = (likelihood.mean(:logistic, linear), likelihood.mean(:logistic, -linear))
  rarer_answers = min(size * yes, size * no)
  if size < 2.0 or rarer_answers < almost_none { return none }

  variance = likelihood.information(:logistic, size, linear)
  leverage = @leverage(row, variance)
  pearson = likelihood.pearson(:logistic, yeses, size, linear)
  tilt = (no - yes) * likelihood.score(:logistic, yeses, size, linear) / variance

  // A small row has less room to vary than a count, so its term is stretched to match one.
  expected = 1.0 - leverage * ((size - 1.0) / (size - leverage))
  excess = (pearson - tilt - expected) * (size / (size - 1.0)).sqrt()
  Term {
    share: min(rarer_answers * rarer_answers, 1.0),
    leverage,
    variance,
    pearson: Quotient { dividend: pearson },
    excess: Quotient { dividend: excess },
  }
}

// Nearer to 1 than this, what a leverage leaves of a row's degree of freedom is rounding error.
const most_leverage = 1.0 - 1e-8

// How much of its degree of freedom the fit takes from a row whose total has this variance.
fn Model.leverage(self, row: Int, variance: F64) -> F64 {
  deviation = variance.sqrt()
  spread = @information.spread(@problem.columns.map(column => deviation * column[row]))
  min(spread * spread, most_leverage)
}

// What all the rows of size 1 weigh together in `refit_on_groups`, in cases.
const faint_weight = 1e-3

// Rows of size 1 could drag the fit away from the others, and so bring the warning or hide it. This
// fits again with next to no weight on them. They aren't dropped, since the others alone might be
// separated, or leave a predictor redundant. Returns none if there are no such rows, or if that fit
// doesn't converge, and the model's own is then the best that there is.
fn Model.refit_on_groups(self) -> Model? {
  claim if result is some(refit) { refit.family() == @family() and @problem.sizes.has(1.0) }

  singles = @problem.sizes.count(size => size == 1.0)
  if singles == 0 { return none }

  var problem = copy @problem
  for row, size in @problem.sizes {
    if size == 1.0 {
      problem.sizes[row] = faint_weight / F64(singles)
      problem.outcomes[row] *= problem.sizes[row]
    }
  }

  descent = solver.solve(problem, default_max_steps) catch NotConverged(_) { return none }
  assemble(@scalings, problem, descent, @skipped)
}
