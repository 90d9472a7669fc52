// Predictions for new rows.

part of model

// Each row's probability of a yes, expected count or mean, with an interval. The interval is for
// that average, and a single outcome varies more.
//
// Predictors are matched by name, and any that the model doesn't have are ignored. With no
// exposures, each row's is 1. With no predictors either, there's one row.
pub fn Model.predict(
  self,
  predictors: [Predictor],
  exposures: [F64]? = none,
  level: Level = 0.95,
) -> List<Interval> fails InputError {
  // No prediction is made up for a predictor that's missing, and none is left out for a row.
  claim if succeeds {
    every scaling in @scalings {
      any predictor in predictors {
        predictor.name == scaling.name
          and predictor.values.size == result.size
          and every value in predictor.values { value.is_finite() }
      }
    }
  }

  claim if succeeds { are_valid_exposures(exposures, result.size) }

  used = predictors.filter(predictor => @position(predictor.name) is not none)
  row_count =
    used.first()?.values.size else predictors.first()?.values.size else exposures?.size else 1
  input.check_predictors(used, row_count)
  offsets = input.checked_offsets(exposures, row_count)

  var columns: List<Column> = [List.filled(row_count, 1.0)]
  for scaling in @scalings {
    predictor = used.first_where(each => each.name == scaling.name)
      else fail InputError.missing_predictor(scaling.name)
    columns.push(scaling.column(predictor))
  }

  critical = @reference().critical_value(level)
  linears = combine(columns, @descent.coefficients, offsets)
  List.filled_by(row_count, row => {
    margin = critical * @standard_error(columns.map(column => column[row]))
    interval(linears[row], margin, linear => likelihood.mean(@family(), linear))
  })
}
