import random

import glm { Estimate, Interval }

import ./samples { Sample, agree, clotting, column, doctors, exams, floats }

fn ends(interval: Interval) -> List<F64> { [interval.low, interval.high] }

// The standard error, the p-value and the ends of the ratio's interval.
fn uncertainty(estimate: Estimate) -> List<F64> {
  [estimate.standard_error, estimate.p_value] + ends(estimate.ratio)
}

test "odds ratios match the reference" {
  model = exams().fit()
  hours = model.estimates()[0]
  expect hours.name == "hours"
    and agree([hours.coefficient, hours.ratio.value], [1.50464542837, 4.50255686833])
  expect agree(
    uncertainty(hours),
    [0.628720845945, 0.0167028073404, 1.31307959473, 15.4392912918],
    1e-6,
  )
  expect agree(ends(model.baseline()), [0.000537168429416, 0.534604531779], 1e-6)
}

test "rate ratios match the reference" {
  model = doctors().fit()
  estimates = model.estimates()
  expect estimates.map(estimate => estimate.name) == ["smokes", "age"]
  expect agree(
    uncertainty(estimates[0]),
    [0.107196076229, 0.00015009942649, 1.21685502405, 1.85237866602],
    1e-6,
  )
  expect agree(
    uncertainty(estimates[1]),
    [0.0029045045096, 4.14399668392e-182, 1.08100443853, 1.09338248997],
    1e-6,
  )
  expect agree(ends(model.baseline()), [1.60970196856e-5, 3.66248514221e-5], 1e-6)
  expect agree([model.dispersion() else 0.0], [8.81532096303])
}

test "a gamma model estimates its dispersion, and uses Student's t" {
  model = clotting().fit()
  expect agree([model.dispersion() else 0.0], [0.166192664504])
  expect agree(
    uncertainty(model.estimates()[1]),
    [0.1921762296, 0.0258447982686, 0.412768540345, 0.936467554088],
    1e-6,
  )
  expect agree(ends(model.baseline()), [44.4500398035, 96.9771543128], 1e-6)
}

test "unequal exposures count in a logistic model's intervals and dispersion" {
  model = exams().uneven().fit()
  expect agree([model.dispersion() else 0.0], [0.977316202125])
  expect agree(
    uncertainty(model.estimates()[0]),
    [0.648464198763, 0.0164659427311, 1.32886269994, 16.8821426148],
    1e-6,
  )
  expect agree(ends(model.baseline()), [0.000193978354638, 0.233108797636], 1e-6)
}

test "unequal exposures count in a gamma model's intervals and dispersion" {
  model = clotting().uneven().fit()
  expect agree([model.dispersion() else 0.0], [0.68268052103])
  expect agree(
    uncertainty(model.estimates()[1]),
    [0.389495548692, 0.096443223867, 0.218501506879, 1.14960436473],
    1e-6,
  )
  expect agree(ends(model.baseline()), [18.0842227783, 87.8944447827], 1e-6)
}

test "the baseline and the ratios match the reference at a level below the default" {
  (sample, baseline, first_ratio) = each(
    (exams().uneven(), [0.000661862408233, 0.0683194278064], [2.06318236739, 10.8735175186]),
    (doctors(), [1.85582003635e-5, 3.17676791272e-5], [1.30864575883, 1.72244954067]),
    (clotting().uneven(), [24.2486652642, 65.550111856], [0.977674910299, 0.994090952617]),
  )
  model = sample.fit()
  expect agree(ends(model.baseline(level: 0.8)), baseline, 1e-6)
  expect agree(ends(model.estimates(level: 0.8)[0].ratio), first_ratio, 1e-6)
}

test "the unit of exposure changes no interval or test, and not the warning" {
  by_hour = each(exams(), doctors(), clotting()).uneven()
  factor = each(60.0, 1e-200, 1e200)
  hours = by_hour.exposures else panic("an uneven sample has exposures")
  before = by_hour.fit()
  after = Sample { ..by_hour, exposures: hours.map(each => each * factor) }.fit()
  expect agree(uncertainty(after.estimates()[0]), uncertainty(before.estimates()[0]), 1e-5)
  expect agree(ends(after.baseline()).map(each => each * factor), ends(before.baseline()), 1e-5)
  expect after.summary() == before.summary()
}

test "two counts give the textbook interval at another level, with no degrees left" {
  model = glm.fit(:poisson, [column("after", [0, 1])], [20.0, 30.0], exposures: [2.0, 1.0])
  factor = (2.5758293035489 * (1.0 / 20.0 + 1.0 / 30.0).sqrt()).exp()
  expect agree(ends(model.estimates(level: 0.99)[0].ratio), [3.0 / factor, 3.0 * factor])
  expect model.dispersion() is none

  baseline = model.baseline(level: 0.99)
  spread = (2.5758293035489 / (20.0).sqrt()).exp()
  expect agree([baseline.value] + ends(baseline), [10.0, 10.0 / spread, 10.0 * spread])
}

test "a gamma model that fits exactly has intervals only as wide as rounding, and no NaN" {
  model = glm.fit(:gamma, [column("x", [1, 2, 3, 4])], floats([1, 1, 1, 1]))
  x = model.estimates()[0]
  expect x.coefficient == 0.0 and x.p_value == 1.0 and 0.0 < x.standard_error < 1e-12
  expect agree(ends(x.ratio), [1.0, 1.0], 1e-11)
}

test "a fixed price per hour doesn't depend on an unrelated predictor" {
  bills = [100.0, 150.0, 50.0, 137.5]
  model = glm.fit(:gamma, [column("floor", [4, 0, 9, 1])], bills, floats([8, 12, 4, 11]))
  expect model.estimates()[0].p_value > 0.5 and model.test_against_null().p_value > 0.5
}

test "outcomes that follow a formula exactly show its effect, and no other" (seed: u32) {
  var rng = random.new(seed)
  (price, growth) = (each(12.5, 1e-200, 1e200), each(0.0, 1e-6, 0.3))
  row_count = 4 + rng.below(40)
  cause = column("cause", [0, 1, 0] + List.filled_by(row_count - 3, _ => rng.below(10)))
  other = column("other", [0, 0, 1] + List.filled_by(row_count - 3, _ => rng.below(2)))
  hours = List.filled_by(row_count, _ => F64(1 + rng.below(12)))
  bills = List.filled_by(row_count, row => price * hours[row] * (growth * cause.values[row]).exp())

  model = glm.fit(:gamma, [cause, other], bills, hours)
  expect (model.test_against_null().p_value < 0.05) == (growth > 0.0)
  for estimate in model.estimates() {
    is_real = estimate.name == "cause" and growth > 0.0
    expect (estimate.p_value < 0.05) == is_real
    expect (model.test_without([estimate.name]).p_value < 0.05) == is_real
    expect (estimate.ratio.low <= 1.0 <= estimate.ratio.high) == not is_real
  }
}

test "a level is between 0 and 1, and is neither" {
  expect glm.Level.of(each(0.0, 1.0, -0.5, 1.01, 95.0, F64.nan())) is none
  expect glm.Level.of(each(0.001, 0.999)) is not none
}
