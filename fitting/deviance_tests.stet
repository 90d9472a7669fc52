// Tests of whether a drop in deviance is more than chance would give.

part of model

// `drop` is how much lower the larger model's deviance is, and `degrees` is how many more
// coefficients it has. `p_value` is from chi-square, or from F for a gamma model.
pub data DevianceTest { drop: F64, degrees: Int, p_value: F64 }

// Tests whether the predictors, taken together, explain anything.
pub fn Model.test_against_null(self) -> DevianceTest {
  @test_drop(@null_deviance() - @deviance(), @scalings.size)
}

// Tests whether the named predictors add anything to the others, by fitting the same rows without
// them.
pub fn Model.test_without(self, names: [Str], max_steps: Size = default_max_steps) -> DevianceTest
    fails InputError | NotConverged {
  claim if fails NotConverged { deviances, .. } { deviances.size > 0 and never_rises(deviances) }

  var is_dropped = List.filled(@scalings.size, false)
  for name in names {
    at = @position(name) else fail InputError.unknown_predictor(name)
    is_dropped[at] = true
  }

  var columns: List<Column> = [@problem.columns[0]]
  for at, dropped in is_dropped {
    if not dropped { columns.push(@problem.columns[at + 1]) }
  }

  // Fewer columns can't be redundant or separate the outcomes, so they need no more checks.
  degrees = @problem.columns.size - columns.size
  smaller = solver.solve(@problem.with_columns(columns), max_steps)

  // Predictors that add nothing can leave a difference that's a rounding error below 0.
  @test_drop(max(smaller.deviance() - @deviance(), 0.0), degrees)
}

// Tests the model against one that fits every row exactly, so a small p-value means a poor fit.
// It's none if no degrees are left, for a gamma model, for a logistic one that has a row of size 1,
// and if the rows expect too few events, since their deviance doesn't follow chi-square.
pub fn Model.test_goodness_of_fit(self) -> DevianceTest? {
  follows_chi_square = match @family() {
    :logistic => @problem.sizes.all(size => size >= 2.0)
    :poisson => true
    :gamma => false
  }

  if not follows_chi_square or @residual_degrees() == 0 or @expects_too_few() { return none }
  @test_drop(@deviance(), @residual_degrees())
}

// A sum that's exactly at its limit can come out this share above it.
const sum_rounding = 1e-9

// A row that expects m events adds about 1 + 1 / 6m to the deviance, where chi-square assumes 1.
// The limit keeps the total of those extras to about a quarter of chi-square's standard deviation.
fn Model.expects_too_few(self) -> Bool {
  // For a logistic row, 1 over its information is 1 / expected yeses + 1 / expected noes.
  linears = @problem.linear_predictors(@descent.coefficients)
  sum = math.sum_of_pairs(@problem.sizes, linears, (size, linear) => {
    1.0 / likelihood.information(@family(), size, linear)
  })

  sum > 2.0 * F64(@residual_degrees()).sqrt() * (1.0 + sum_rounding)
}

fn Model.test_drop(self, drop: F64, degrees: Int) -> DevianceTest {
  DevianceTest { drop, degrees, p_value: if degrees == 0 { 1.0 } else { @p_value(drop, degrees) } }
}
