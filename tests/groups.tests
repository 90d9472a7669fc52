// Groups that each have a coefficient of their own always have a best fit, so long as each has both
// yeses and noes, or some events.

import random

import glm { Family }

import ./indicators { indicators }
import ./samples { Sample, agree, floats, shown }

test "a yes and a no with different exposures fit beside a large group with few yeses" {
  sample = Sample {
    family: :logistic,
    predictors: indicators([0, 1, 1]),
    outcomes: floats([50, 1, 0]),
    exposures: floats([1, 4, 1]),
    sizes: floats([50_000, 1, 1]),
  }

  // The pair's best odds are 2 and 1/2, and the large group's are 1/999.
  expect agree([sample.fit().estimates()[0].ratio.value], [499.5])
}

// The first group has up to `most_cases` in a row, and each of the others has that or very few.
// A group has a row of yeses and a row of noes, each with its own exposure.
fn random_groups(edit rng: random.Rng, most_cases: F64) -> Sample {
  groups = List.filled_by(2 * (2 + rng.below(3)), row => row / 2)
  is_small = groups.map(_ => rng.chance(0.7))
  sizes = groups.map(group => {
    (if group > 0 and is_small[group] { 3.0 } else { most_cases }).pow(rng.float()).floor()
  })

  Sample {
    family: :logistic,
    predictors: indicators(groups),
    outcomes: List.filled_by(sizes.size, row => if row % 2 == 0 { sizes[row] } else { 0.0 }),
    exposures: groups.map(_ => rng.normal().exp()),
    sizes,
  }
}

// Whether a model of `random_groups` is the best, which is when each group's row of noes expects as
// many yeses as its row of yeses expects noes.
fn is_best(model: glm.Model, groups: Sample) -> Bool {
  chances = model.predict(groups.predictors, groups.exposures).map(each => each.value)
  sizes = groups.sizes else panic("the groups are a table")
  List.filled_by(sizes.size / 2, group => 2 * group).all(row => {
    (noes, yeses) = (sizes[row] * (1.0 - chances[row]), sizes[row + 1] * chances[row + 1])

    // Beside a large deviance, a fit stops once the gain that's left is lost in its rounding.
    gain = (noes - yeses).powi(2) / (noes * chances[row] + yeses * (1.0 - chances[row + 1]))
    agree([noes], [yeses], 1e-5) or gain <= 1e-14 * model.deviance()
  })
}

test "a table of groups gets its best fit, whatever their exposures" (seed: u32) {
  var rng = random.new(seed)
  for _ in 0..20 {
    groups = random_groups(edit rng, 1e6)
    expect is_best(groups.fit(), groups)
  }
}

// A table with a row for each group.
fn one_row_each(yeses: [Int], sizes: [Int]) -> Sample {
  Sample {
    family: :logistic,
    predictors: indicators(List.filled_by(sizes.size, row => row)),
    outcomes: floats(yeses),
    sizes: floats(sizes),
  }
}

test "rare yeses with one small group fit as single rows, with the table's ratios and intervals" {
  (groups, ratios) = each(
    (one_row_each([50, 450, 1], [50_000, 2000, 2]), [290.0323, 999.0]),
    (one_row_each([50, 450, 1], [50_000, 500, 4]), [8991.0, 333.0]),
    (one_row_each([5, 400, 9], [50_000, 500, 10]), [39_996.0, 89_991.0]),
  )

  found = groups.as_single_rows().fit().estimates().map(each => each.ratio)
  expected = groups.fit().estimates().map(each => each.ratio)
  expect agree(found.map(each => each.value), ratios, 1e-6)
  expect agree(found.map(each => each.low), expected.map(each => each.low))
  expect agree(found.map(each => each.high), expected.map(each => each.high))
}

test "the small group's interval is the one that's worked out by hand" {
  found = one_row_each([50, 450, 1], [50_000, 2000, 2]).as_single_rows().fit().estimates()
  expect shown(found[0].ratio) == "290.0323 215.6113 390.1405"
  expect found[1].ratio.low.to_fixed(2) == "61.63" and found[1].ratio.high.to_fixed(2) == "16194.08"
}

test "groups get their best fit as single rows too, in about as many steps" (seed: u32) {
  var rng = random.new(seed)
  for _ in 0..3 {
    groups = random_groups(edit rng, 5000.0)
    model = groups.as_single_rows().fit()
    expect is_best(model, groups)

    // Rounding can decide whether the last step or two are taken.
    expect model.deviances().size <= groups.fit().deviances().size + 2
  }
}

test "a huge group that's fitted to the last digit doesn't keep a small one from converging" {
  ratio = one_row_each([112_597_570, 17], [1_956_579_054, 20]).fit().estimates()[0].ratio
  expect agree([ratio.value], [(17.0 / 3.0) / (112_597_570.0 / 1_843_981_484.0)])
}

test "each of many tables of a huge group and a smaller one gets its ratio, in any family" {
  family = each(Family.all)
  var rng = random.new(1)
  for _ in 0..40_000 {
    sizes = [1e9 * (1e3).pow(rng.float()), 10.0 * (1e3).pow(rng.float())].map(size => size.floor())
    totals = sizes.map(size => (size - 1.0).pow(rng.float()).floor())
    averages = List.filled_by(2, row => {
      totals[row] / if family == :logistic { sizes[row] - totals[row] } else { sizes[row] }
    })

    // Each row is given twice, since a gamma model needs one to spare.
    model = glm.fit(family, indicators([0, 1, 0, 1]), totals + totals, sizes: sizes + sizes)
    expect model.coefficients()[1].is_near((averages[1] / averages[0]).ln(), 1e-7)
  }
}

// Fits a predictor for each row but the first, and checks that each row gets its own average.
fn fits_each_row(family: Family, totals: [F64], sizes: [F64]) -> Bool {
  groups = indicators(List.filled_by(sizes.size, row => row))
  found = glm.fit(family, groups, totals, sizes: sizes).predict(groups).map(each => each.value)
  agree(found, List.filled_by(sizes.size, row => totals[row] / sizes[row]), 1e-6)
}

test "a small group with many yeses fits beside huge ones with few" {
  expect fits_each_row(:logistic, [1200.0, 1e6, 9.0], [1e9, 1e9, 20.0])
}

test "groups fit, however their sizes and their rates differ" (seed: u32) {
  var rng = random.new(seed)
  sizes = List.filled_by(2 + rng.below(8), _ => 1.0 + (1e12).pow(rng.float()).floor())
  totals = sizes.map(size => {
    few = (size - 1.0).pow(rng.float()).floor()
    if rng.below(4) == 0 { size - few } else { few }
  })

  expect fits_each_row(each(Family.logistic, Family.poisson), totals, sizes)
}
