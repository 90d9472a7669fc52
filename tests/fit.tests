import math
import random

import glm { Predictor }

import ./samples { Sample, agree, clotting, column, doctors, exams, floats, runs }

test "a logistic fit matches the reference" {
  model = exams().fit()
  expect agree(model.coefficients(), [-4.07771343109, 1.50464542837])
  expect agree([model.deviance(), model.null_deviance()], [16.0597569287, 27.7258872224], 1e-10)
  expect model.residual_degrees() == 18
}

test "a Poisson fit with exposures matches the reference" {
  model = doctors().fit()
  expect agree(model.coefficients(), [-10.6258299816, 0.406370129926, 0.083583368825])
  expect agree([model.deviance(), model.null_deviance()], [69.1820803831, 935.067330869], 1e-10)
}

test "a gamma fit matches the reference" {
  model = clotting().fit()
  expect agree(model.coefficients(), [4.18442064282, -0.0155778981487, -0.475254340875])
  expect agree([model.deviance(), model.null_deviance()], [2.03641595271, 7.70866749719], 1e-10)
}

test "a logistic fit with unequal exposures matches the reference, and so does its null model" {
  model = exams().uneven().fit()
  expect agree(model.coefficients(), [-5.00200698546, 1.55528993843])

  // Only here is there no formula for the best intercept, so the null model has to be fitted too.
  expect agree([model.deviance(), model.null_deviance()], [18.0006412037, 29.2242959061], 1e-10)
}

test "a gamma fit with unequal exposures matches the reference" {
  model = clotting().uneven().fit()
  expect agree(model.coefficients(), [3.68558824592, -0.0142523208238, -0.690772257742])
  expect agree([model.deviance(), model.null_deviance()], [8.91868351266, 15.8465080565], 1e-10)
}

test "with no predictors, the intercept is the overall rate" {
  model = glm.fit(:poisson, [], [3.0, 9.0], exposures: [10.0, 14.0])
  expect agree(model.coefficients(), [(0.5).ln()], 1e-14)
}

test "the unit of exposure changes only the intercept" {
  sample = each(exams(), doctors(), clotting())
  factor = each(60.0, 1e-200, 1e200)
  hours = List.filled_by(sample.outcomes.size, at => F64(1 + at % 4))
  before = Sample { ..sample, exposures: hours }.fit().coefficients()
  after = Sample { ..sample, exposures: hours.map(each => each * factor) }.fit().coefficients()
  expect agree(after, [before[0] - factor.ln()] + before[1..], 1e-6)
}

test "a predictor's unit and origin cost no precision" {
  (unit, origin) = each((1e-290, 0.0), (1e290, 0.0), (-1e290, 0.0), (-1.0, 0.0), (1.0, 1.8e12))
  values = exams().predictors[0].values.map(hours => hours * unit + origin)
  model = Sample { ..exams(), predictors: [Predictor { name: "hours", values }] }.fit()
  expect agree([model.coefficients()[1] * unit, model.deviance()], [1.50464542837, 16.0597569287])
}

test "an outlier that agrees with the trend leaves the fit alone" {
  var sample = exams()
  sample.predictors[0].values.push(each(999.0, 1e6, 1e12))
  sample.outcomes.push(1.0)
  expect agree(sample.fit().coefficients(), [-4.07771343109, 1.50464542837])
}

test "bad data is refused, and impossible outcomes come first" {
  x = column("x", [1, 2, 3, 4])
  counts = floats([1, 0, 2, 5])
  expect glm.fit(:logistic, [x, x], counts, [0.0]) fails :impossible_outcomes(:logistic, [3, 4])
  expect glm.fit(:poisson, [x, x], counts) fails :repeated_name("x")
  expect glm.fit(:poisson, [x], counts, [1.0, 0.0, 1.0, 1.0]) fails :impossible_exposures([2])
  expect glm.fit(:poisson, [column("x", [1])], [1.0]) fails :too_few_rows(2)
  expect glm.fit(:gamma, [column("x", [1, 2])], [1.0, 2.0]) fails :too_few_rows(3)
}

test "a bad predictor is reported first, then a bad exposure, a bad size and separation" {
  var sample = Sample {
    family: :logistic,
    predictors: [Predictor { name: "x", values: [1, F64.infinity(), 3, 4] }],
    outcomes: [0, 0, 1, 1],
    exposures: [1, 1, 0, 1],
    sizes: [1, 1, 1, 0],
  }

  expect sample.fit() fails :predictor_not_finite("x", [2])
  sample.predictors[0].values[1] = 2.0
  expect sample.fit() fails :impossible_exposures([3])
  sample.exposures = none
  expect sample.fit() fails :impossible_sizes([4])
  sample.sizes = floats([1, 1, 1, 1])
  expect sample.fit() fails :separated_by(["x"])
}

test "a predictor that adds nothing is named" {
  day = column("day", [1, 1, 0, 0])
  extra = column("extra", each([7, 7, 7, 7], [0, 0, 0, 0], [0, 0, 1, 1], [5, 5, 2, 2]))
  expect glm.fit(:poisson, [day, extra], floats([1, 3, 2, 5])) fails :redundant_predictor("extra")
}

// Two predictors that differ in one row, by about half of `gap` as a share of their spread.
fn near_twins(gap: F64) -> List<Predictor> {
  [column("a", [0, 0, 1, 1, 2, 2]), Predictor { name: "b", values: [0.0, gap, 1.0, 1.0, 2.0, 2.0] }]
}

test "a predictor is redundant within 1 part in 10^8, and is fitted properly beyond that" {
  counts = floats([2, 6, 3, 5, 7, 9])
  expect glm.fit(:poisson, near_twins(1e-8), counts) fails :redundant_predictor("b")

  // Whatever the gap, b less a picks out the second row, and the others fit a ratio of 2 exactly.
  gap = each(1e-3, 1e-5, 4e-8)
  found = glm.fit(:poisson, near_twins(gap), counts).coefficients()
  expect agree(
    [found[0], found[1] + found[2], found[2] * gap],
    [(2.0).ln(), (2.0).ln(), (3.0).ln()],
    1e-6,
  )
}

fn many_times(values: [F64]) -> List<F64> {
  List.filled_by(200 * values.size, at => values[at % values.size])
}

test "the limit for a redundant predictor doesn't depend on the number of rows" {
  twins = near_twins(4e-8).map(each => Predictor { ..each, values: many_times(each.values) })
  expect glm.fit(:poisson, twins, many_times(floats([2, 6, 3, 5, 7, 9]))) succeeds
}

test "a fit that's cut short fails, with its deviances so far" {
  Sample { family, predictors, outcomes, .. } = exams()
  expect glm.fit(family, predictors, outcomes, max_steps: 2) fails glm.NotConverged {
    reason: :step_limit,
    deviances: [_, _, _],
  }
}

test "data whose best fit is beyond the reach of floats isn't called converged" {
  // This isn't quite separated, but its best fit has means of about exp(-5000).
  b = Predictor { name: "b", values: [0.6086, -5.1052, 5.5241, 0.7008, 9332.9] }
  expect glm.fit(:poisson, [column("a", [3, 2, 3, 2, 0]), b], floats([
    0, 91690, 0, 5, 0,
  ])) fails glm.NotConverged { reason: :precision, .. }
}

// A row's pull on the coefficients, by the textbook's formulas.
fn pull(family: glm.Family, outcome: F64, linear: F64) -> F64 {
  match family {
    :logistic => outcome - 1.0 / (1.0 + (-linear).exp())
    :poisson => outcome - linear.exp()
    :gamma => outcome / linear.exp() - 1.0
  }
}

test "on skewed random data, the fit ends where the pulls on each coefficient cancel" (seed: u32) {
  family = each(glm.Family.all)
  var rng = random.new(seed)
  predictors = List.filled_by(3, at => Predictor {
    name: "x{at}",
    values: List.filled_by(80, _ => rng.normal().exp()),
  })

  exposures = List.filled_by(80, _ => rng.normal().exp())
  outcomes = predictors[0].values.map(x => {
    size = (x.ln() + 2.0 * rng.normal()).exp()
    match family {
      :logistic => if size > 1.0 { 1.0 } else { 0.0 }
      :poisson => size.floor()
      :gamma => size
    }
  })

  model = glm.fit(family, predictors, outcomes, exposures)
  coefficients = model.coefficients()
  pulls = List.filled_by(80, row => {
    var linear = coefficients[0] + exposures[row].ln()
    for at, predictor in predictors { linear += coefficients[at + 1] * predictor.values[row] }
    pull(family, outcomes[row], linear)
  })

  for values in [List.filled(80, 1.0)] + predictors.map(predictor => predictor.values) {
    size = math.sum_of_pairs(values, pulls, (value, each) => (value * each).abs())
    expect math.dot(values, pulls).abs() <= 1e-6 * size
  }

  expect model.deviances().reversed().is_sorted()
}

test "a plain two-by-two table of 30,000 rows gets its odds ratio" {
  treated = Predictor { name: "treated", values: runs([(15_000, 0.0), (15_000, 1.0)]) }
  answers = runs([(6103, 1.0), (8897, 0.0), (3060, 1.0), (11_940, 0.0)])
  found = glm.fit(:logistic, [treated], answers).estimates()[0].ratio.value
  expect agree([found], [(3060.0 / 11_940.0) / (6103.0 / 8897.0)])
}
