// The warning that counts vary more than a Poisson model allows.

part of model

// The counts have `dispersion` times the variance that the model assumes, so its intervals are too
// narrow by about the square root of that, and its p-values are too small. `p_value` is the chance
// that true Poisson counts would vary as much.
pub data Overdispersion { dispersion: F64, p_value: F64 }

Overdispersion is Shown {
  fn text(self) -> Text {
    "the counts vary {@dispersion.to_fixed(2)} times as much as a Poisson model allows, "
      + "so its intervals are too narrow and its p-values too small"
  }
}

const warning_level = 0.05

// Returns a warning if a Poisson model's counts vary more than chance explains. The other families
// have none: a yes or a no has no room to vary more, and a gamma model estimates its own
// dispersion.
pub fn Model.overdispersion(self) -> Overdispersion? {
  // Nobody is told that counts vary too much when they vary less than the model allows.
  claim if result is some(warning) {
    @family() == :poisson
      and identical(@dispersion(), some(warning.dispersion))
      and warning.dispersion > 1.0
      and warning.p_value < 0.05
  }

  if @family() != :poisson { return none }
  dispersion = try @dispersion()
  p_value = Reference.known_dispersion.tail(@farrington_statistic(), @residual_degrees())
  if dispersion > 1.0 and p_value < warning_level {
    Overdispersion { dispersion, p_value }
  } else {
    none
  }
}

// Pearson's statistic, less the sum of (count - mean) / mean (Farrington, 1996). The two are close
// for large counts. For rare events, Pearson's alone varies far more than chi-square, and would
// warn about many models that are right.
fn Model.farrington_statistic(self) -> F64 {
  linears = @problem.linear_predictors(@descent.coefficients)
  math.sum_of_pairs(@problem.outcomes, linears, (count, linear) => {
    mean = linear.exp()

    // A mean can underflow to 0, so the first two cases have the division worked out of them.
    if count == 0.0 {
      mean + 1.0
    } else if count == 1.0 {
      mean - 1.0
    } else {
      (count - mean) * ((count - mean - 1.0) / mean)
    }
  })
}
