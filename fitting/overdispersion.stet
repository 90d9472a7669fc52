// The warning that counts vary more than a Poisson model allows.

part of model

// The counts have `dispersion` times the variance that the model assumes, so its intervals are too
// narrow by about the square root of that, and its p-values are too small. That's the model's own
// `dispersion()`, except that a row which expects less than one event counts as that much of a row.
// `p_value` is roughly the chance that true Poisson counts would vary as much.
pub data Overdispersion { dispersion: F64, p_value: F64 }

Overdispersion is Shown {
  fn text(self) -> Text {
    "the counts vary {@dispersion.to_fixed(2)} times as much as a Poisson model allows, "
      + "so its intervals are too narrow and its p-values too small"
  }
}

const warning_level = 0.05

// Returns a warning if a Poisson model's counts vary more than chance explains. The other families
// have none: a yes or a no has no room to vary more, and a gamma model estimates its own
// dispersion.
pub fn Model.overdispersion(self) -> Overdispersion? {
  // Nobody is told that counts vary too much when they vary less than the model allows.
  claim if result is some(warning) {
    @family() == :poisson
      and @residual_degrees() > 0
      and warning.dispersion > 1.0
      and warning.p_value < 0.05
  }

  if @family() != :poisson or @residual_degrees() <= 0 { return none }
  found = @count_variation()
  if found.dispersion > 1.0 and found.p_value < warning_level { found } else { none }
}

// Farrington's (1996) form of Pearson's test. For rare events, Pearson's own statistic varies far
// more than chi-square, and would warn about many models that are right.
//
// A row that expects almost no events can hardly show how counts vary, and many such rows would
// drown the others. So each row's term is weighted, to give it only its share of a row's variance.
// If every share is 1, `degrees` is the residual degrees and `scale` is 1, as in the plain test.
fn Model.count_variation(self) -> Overdispersion {
  var pearson = 0.0, excess = 0.0, degrees = 0.0, skew = 0.0
  for row, linear in @problem.linear_predictors(@descent.coefficients) {
    count = @problem.outcomes[row]
    mean = max(@problem.sizes[row] * linear.exp(), F64.smallest_normal())
    square = (count - mean) * (count - mean)
    leverage = @leverage(row, mean)
    share = min(mean, 1.0)
    weight = share.sqrt()

    pearson += square * (share / mean)
    excess += (square - count) * (weight / mean) + weight * leverage
    degrees += share * (1.0 - leverage)
    skew += share * weight * (1.0 - leverage)
  }

  // For true Poisson counts `excess` averages 0. It's compared with the chi-square that has the
  // same variance and skew, once that's scaled and moved.
  scale = skew / degrees
  matched = degrees / (scale * scale)
  Overdispersion {
    dispersion: pearson / degrees,
    p_value: distributions.chi_square_tail(matched + excess / scale, matched),
  }
}

// Nearer to 1 than this, what a leverage leaves of a row's degree of freedom is rounding error.
const most_leverage = 1.0 - 1e-8

// How much of its degree of freedom the fit takes from a row that has this weight.
fn Model.leverage(self, row: Int, weight: F64) -> F64 {
  root = weight.sqrt()
  spread = @information.spread(@problem.columns.map(column => root * column[row]))
  min(spread * spread, most_leverage)
}
