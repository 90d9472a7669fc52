// Coefficients as ratios, with Wald intervals.

part of model

// A level of confidence, such as 0.95.
pub type Level = F64 where 0.0 < it < 1.0

pub data Interval { value: F64, low: F64, high: F64 }

// `ratio` is what one more unit of the predictor multiplies the odds, the rate or the mean by. It's
// exp(coefficient). `p_value` is from the two-sided Wald test that the ratio is 1.
pub data Estimate {
  name: Text,
  ratio: Interval,
  coefficient: F64,
  standard_error: F64,
  p_value: F64,
}

// An estimate for each predictor, in the order that they were given.
pub fn Model.estimates(self, level: Level = 0.95) -> List<Estimate> {
  critical = @reference().critical_value(level)
  List.filled_by(@scalings.size, at => {
    scaling = @scalings[at]
    coefficient = @descent.coefficients[at + 1]
    spread = @information.spread(axis(@scalings.size + 1, at + 1, 1.0))
    error = spread * @assumed_dispersion().sqrt()
    Estimate {
      name: scaling.name,
      // The unit is converted last, since a tiny one can make both numbers overflow.
      ratio: interval(coefficient, critical * error, each => scaling.per_unit(each).exp()),
      coefficient: scaling.per_unit(coefficient),
      standard_error: scaling.per_unit(error),
      p_value: @p_value((coefficient / spread).powi(2), 1),
    }
  })
}

// One case's odds, rate or mean when every predictor is 0 and the exposure is 1.
pub fn Model.baseline(self, level: Level = 0.95) -> Interval {
  origin = @origin()
  margin = @reference().critical_value(level) * @standard_error(origin)
  interval(math.dot(origin, @descent.coefficients), margin, each => each.exp())
}

// The standard error of the linear predictor at a row of the fitted columns.
fn Model.standard_error(self, row: [F64]) -> F64 {
  @information.spread(row) * @assumed_dispersion().sqrt()
}

// The interval is symmetric before it's converted, so its ends are always possible values.
fn interval(center: F64, margin: F64, convert: fn(F64) -> F64) -> Interval {
  Interval { value: convert(center), low: convert(center - margin), high: convert(center + margin) }
}
