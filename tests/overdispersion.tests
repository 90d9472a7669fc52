import random

import glm { Family, Model, Predictor }

import ./indicators { indicators }
import ./samples { Sample, agree, clotting, column, doctors, exams, faults, floats, quoted }
import ./simulation { count_warned, draw_count, simulated }

test "counts that vary too much get a warning that says by how much" {
  warning = doctors().fit().overdispersion() else panic("expected a warning")
  expect agree([warning.dispersion], [8.81532096303]) and warning.p_value < 1e-6
  expect "{warning}".starts_with("the counts vary 8.82 times as much as a Poisson model allows")
}

test "the warning starts where the chance falls below 5%" {
  // With only an intercept the statistic is Pearson's, which is 3.6 and then 4. The limit is 3.84.
  expect glm.fit(:poisson, [], floats([2, 8])).overdispersion() is none
  expect glm.fit(:poisson, [], floats([4, 12])).overdispersion() is some(warning)
    and agree([warning.dispersion, warning.p_value], [4.0, 0.0455002638964])
}

test "the warning's p-value matches the reference, for counts of 0, 1 and more" {
  (sample, expected) = each(
    (faults(), [6.32671002175, 1.48205250089e-6]),
    (doctors(), [8.81532096303, 4.99554927039e-11]),
  )
  expect sample.fit().overdispersion() is some(warning)
    and agree([warning.dispersion, warning.p_value], expected, 1e-6)
}

test "a row whose expected count rounds to 0 doesn't silence the warning" {
  var sample = faults()
  sample.predictors[0].values.push(-1e6)
  sample.outcomes.push(0.0)
  sample.exposures = (faults().exposures else panic("faults has exposures")) + [1.0]

  expect sample.fit().overdispersion() is some(warning)
    and agree([warning.dispersion], [6.32671002175], 1e-6)
}

test "counts of 0 and 20 in equal times get a warning, beside brief rows with no events" {
  brief_rows = each(18, 20, 2000)
  counts = [0.0, 20.0] + List.filled(brief_rows, 0.0)
  hours = [1.0, 1.0] + List.filled(brief_rows, 1e-12)
  expect glm.fit(:poisson, [], counts, hours).overdispersion() is some(warning)
    and agree([warning.dispersion], [20.0], 1e-6)
}

test "several events in a row that expects almost none get a warning" {
  // The other counts have a mean of 4 and a variance of 4.
  usual = List.filled_by(100, row => if row % 2 == 0 { 2.0 } else { 6.0 })
  hours = List.filled(100, 1.0) + [1e-6]
  expect glm.fit(:poisson, [], usual + [0.0], hours).overdispersion() is none
  expect glm.fit(:poisson, [], usual + [2.0], hours).overdispersion() is not none
}

test "events in a row whose expected count is too small for a float don't overflow the warning" {
  // The last row adds the square of its count, 9, and next to nothing to the degrees of freedom.
  sample = Sample { family: :poisson, predictors: [], outcomes: [4, 5, 3] }
  expect agree(quoted(Sample { ..sample, exposures: [1, 1, 1e-320] }).first_items(1), [
    9.0 + 5.0 / 6.0,
  ])
}

test "an exact fit gets no warning from the degrees of freedom of rows that expect nothing" {
  counts = [F64(each(1..40)), 0.0, 0.0]
  brief = each(1e-4, 1e-12, 1e-17, 1e-300)
  expect glm.fit(:poisson, [], counts, [1.0, brief, brief]).overdispersion() is none
}

test "steady counts, single answers, amounts and models with no degrees left get no warning" {
  expect glm.fit(:poisson, [], floats([50, 50, 51, 49])).overdispersion() is none
  expect each(exams(), clotting()).fit().overdispersion() is none
  expect glm.fit(:poisson, [], [7.0]).overdispersion() is none
}

// The models of some samples of counts whose true rate ratio is e. `noise` is the spread of a cause
// that the model can't see.
fn count_models(samples: Size, row_count: Size, rate: F64, noise: F64) -> List<Model> {
  simulated(samples, (edit rng) => {
    xs = List.filled_by(row_count, _ => rng.normal())
    counts = xs.map(x => draw_count(edit rng, rate * (x + noise * rng.normal()).exp()))
    glm.fit(:poisson, [Predictor { name: "x", values: xs }], counts)
  })
}

test "true Poisson counts are seldom warned about, even rare ones, and their intervals hold" {
  (row_count, rate) = each((30, 10.0), (300, 0.05))
  models = count_models(400, row_count, rate, 0.0)
  ratios = models.map(model => model.estimates()[0].ratio)
  covered = ratios.count(ratio => ratio.low < (1.0).exp() < ratio.high)

  // These are 5% and 95% of 400, give or take three standard deviations.
  expect 7 <= count_warned(models) <= 33
  expect 367 <= covered <= 393
}

test "counts with a hidden cause are warned about" {
  expect count_warned(count_models(50, 100, 5.0, 0.6)) == 50
}

test "rows that expect next to no events change no warning, and bring none" (seed: u32) {
  var rng = random.new(seed)
  noise = each(0.0, 0.6)
  xs = List.filled_by(30, _ => rng.normal())
  counts = xs.map(x => draw_count(edit rng, 8.0 * (0.5 * x + noise * rng.normal()).exp()))
  before = Sample {
    family: :poisson,
    predictors: [Predictor { name: "x", values: xs }],
    outcomes: counts,
  }

  // A row can expect little because it's brief, or because of its predictors.
  (x, hours) = each((0.0, 1e-20), (-1e4, 1.0))
  extra = 1 + rng.below(1000)
  after = Sample {
    family: :poisson,
    predictors: [Predictor { name: "x", values: xs + List.filled(extra, x) }],
    outcomes: counts + List.filled(extra, 0.0),
    exposures: List.filled(xs.size, 1.0) + List.filled(extra, hours),
  }

  expect agree(quoted(after), quoted(before), 1e-3)
}

test "among many brief rows, counts are warned about if they vary too much, and seldom if not" {
  (noise, fewest, most) = each((0.0, 0, 11), (0.5, 95, 100))
  hours = List.filled(20, 1.0) + List.filled(1000, each(1e-3, 1e-4))
  models = simulated(100, (edit rng) => {
    counts = hours.map(each => draw_count(edit rng, 20.0 * each * (noise * rng.normal()).exp()))
    glm.fit(:poisson, [], counts, hours)
  })

  // The limit of 11 is 5% and three standard deviations.
  expect fewest <= count_warned(models) <= most
}

test "where every row expects five events, the warning quotes the model's dispersion" (seed: u32) {
  var rng = random.new(seed)
  (family, scale) = (each(Family.logistic, Family.poisson), each(200.0, 1e9, 1e200))

  // Every share is from 20% to 80%, and the first two rows always differ enough for a warning. The
  // last row has a group to itself, so it has no degree of freedom to give.
  groups = [0, 0, 1] + List.filled_by(rng.below(8), _ => rng.below(2)) + [2]
  predictors = indicators(groups)
  sizes = groups.map(_ => (scale * (1.0 + rng.float())).floor())
  shares = [0.2, 0.8] + groups[2..].map(_ => 0.2 + 0.6 * rng.float())
  totals = List.filled_by(sizes.size, row => (shares[row] * sizes[row]).floor())
  model = if family == :poisson and each(false, true) {
    glm.fit(family, predictors, totals, exposures: sizes)
  } else {
    glm.fit(family, predictors, totals, sizes: sizes)
  }

  expect model.overdispersion() is some(warning)
    and agree([warning.dispersion], [model.dispersion() else 0.0], 1e-12)
}
