// Predictions for new rows.

part of model

// The probability of a yes, expected count or mean for one case in each row, with an interval. The
// interval is for that average, and a single outcome varies more.
//
// Predictors are matched by name, and any that the model doesn't have are ignored. With no
// exposures, each row's is 1. With no predictors either, there's one row.
pub fn Model.predict(
  self,
  predictors: [Predictor],
  exposures: [F64]? = none,
  level: Level = 0.95,
) -> List<Interval> fails InputError {
  // No prediction is made up for a predictor that's missing, and none is left out for a row.
  claim if succeeds {
    every scaling in @scalings {
      any predictor in predictors {
        predictor.name == scaling.name
          and predictor.values.size == result.size
          and every value in predictor.values { value.is_finite() }
      }
    }
  }

  claim if succeeds { are_valid_exposures(exposures, result.size) }

  used = predictors.filter(predictor => @position(predictor.name) is not none)
  row_count =
    used.first()?.values.size else predictors.first()?.values.size else exposures?.size else 1
  input.check_predictors(used, row_count)
  offsets = input.checked_offsets(exposures, row_count)

  var positions = List<Int>()
  for scaling in @scalings {
    position = used.find_where(each => each.name == scaling.name)
      else fail InputError.missing_predictor(scaling.name)
    positions.push(position)
  }

  critical = @reference().critical_value(level)
  List.filled_by(row_count, row => {
    @predict_row(positions.map(at => used[at].values[row]), offsets[row], critical)
  })
}

// A row that's far beyond the fitted ones would overflow, and infinity less infinity is NaN. So the
// row is halved until it's in their range, which is exact, and its linear predictor is doubled
// back.
fn Model.predict_row(self, values: [F64], offset: F64, critical: F64) -> Interval {
  var halvings = 0
  for at, scaling in @scalings {
    halvings = max(halvings, scaling.halvings_to_range(values[at]))
  }

  one = (1.0).ldexp(-halvings)
  var row = List.filled(values.size + 1, one)
  for at, scaling in @scalings { row[at + 1] = scaling.apply_halved(values[at], halvings) }

  center = offset * one + math.dot(row, @descent.coefficients)
  interval(center, critical * @standard_error(row), linear => {
    likelihood.mean(@family(), linear.ldexp(halvings))
  })
}
