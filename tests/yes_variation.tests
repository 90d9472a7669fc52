// The warning that yeses vary between rows more than the model allows.

import random

import glm { Model, Predictor }

import ./samples { Sample, agree, floats, quoted, rounded, runs, table_of }
import ./simulation { count_warned, draw_yeses, simulated }

// Three litters of 50 at each of two doses.
fn litters(yeses: [Int]) -> Sample { table_of(:logistic, [0, 0, 0, 1, 1, 1], yeses, [50; 6]) }

fn uneven() -> Sample { litters([5, 20, 35, 15, 30, 45]) }

fn steady() -> Sample { litters([18, 20, 22, 28, 30, 32]) }

// Adds this many rows that are all alike.
fn with_rows(
  sample: Sample,
  count: Size,
  x: F64,
  yeses: F64,
  size: F64,
  exposure: F64 = 1.0,
) -> Sample {
  ones = sample.outcomes.map(_ => 1.0)
  Sample {
    family: :logistic,
    predictors: [
      Predictor { name: "x", values: sample.predictors[0].values + List.filled(count, x) },
    ],
    outcomes: sample.outcomes + List.filled(count, yeses),
    exposures: (sample.exposures else ones) + List.filled(count, exposure),
    sizes: (sample.sizes else ones) + List.filled(count, size),
  }
}

// Adds 500 rows of size 1 at each dose, of which these many are yes.
fn with_singles(sample: Sample, yeses: [Size]) -> Sample {
  var all = sample
  for x, count in yeses {
    all = with_rows(with_rows(all, count, F64(x), 1.0, 1.0), 500 - count, F64(x), 0.0, 1.0)
  }

  all
}

test "litters that differ get a warning about yeses, which changes no interval" {
  ratio = each(uneven(), steady()).fit().estimates()[0].ratio
  expect rounded([ratio.value, ratio.low, ratio.high]) == "2.2500 1.4176 3.5712"
  expect agree(quoted(uneven()).first_items(1), [18.75]) and quoted(steady()) == []
  expect uneven().fit().summary().lines().last()
    == "Warning: the yeses vary between rows 18.75 times as much as a logistic model allows, so its intervals are too narrow and its p-values too small"
  expect not steady().fit().summary().contains("Warning")
}

test "the warning's p-value is the one that's worked out by hand" {
  // Pearson's statistic is 4, and each row's term is expected to be 1 - (1/2)(49/49.5).
  statistic = 1.0 + (4.0 - 2.0 * (1.0 - 24.5 / 49.5)) * (50.0 / 49.0).sqrt()
  sample = Sample { family: :logistic, predictors: [], outcomes: [20, 30], sizes: floats([50, 50]) }
  expect agree(quoted(sample), [4.0, (statistic / 2.0).sqrt().erfc()])
}

test "a thousand rows of size 1 don't hide the warning" {
  model = with_singles(uneven(), [200, 300]).fit()
  expect agree([model.estimates()[0].ratio.value], [2.25])
  expect model.overdispersion() is not none and model.test_goodness_of_fit() is none
}

test "rows of size 1 change no warning, even if they disagree with the others" {
  sample = each(uneven(), steady())
  yeses = each<List<Size>>([200, 300], [0, 0], [500, 500], [450, 50])
  expect agree(quoted(with_singles(sample, yeses)), quoted(sample), 0.01)
}

test "so many single noes that a litter would expect no yeses don't hide the warning" {
  crowded = with_rows(uneven(), 2000, 0.0, 0.0, 1.0, exposure: 1e9)
  expect agree(quoted(crowded).first_items(1), [18.75], 1e-3)
}

test "litters that couldn't be fitted alone are still warned about" {
  // At the second dose there are no litters, or only ones with no yeses.
  sample = each(table_of(:logistic, [0, 0, 0], [5, 20, 35], [50; 3]), litters([5, 20, 35, 0, 0, 0]))
  expect agree(quoted(with_singles(sample, [200, 300])).first_items(1), [18.75], 1e-3)
}

test "rows that expect almost no yeses, or almost no noes, change no warning" {
  (sample, count) = (each(uneven(), steady()), each(1, 5000))
  (x, yeses, exposure) =
    each((0.0, 0.0, 1e-12), (0.0, 10.0, 1e12), (-1e4, 0.0, 1.0), (1e4, 10.0, 1.0))
  expect agree(quoted(with_rows(sample, count, x, yeses, 10.0, exposure)), quoted(sample), 1e-5)
}

test "a surprise in a row that expects almost none brings no warning" {
  (yeses, exposure) = each((1.0, 1e-9), (3.0, 1e-9), (2.0, 1e-3), (9.0, 1e9), (7.0, 1e9))
  expect quoted(with_rows(steady(), 1, 0.0, yeses, 10.0, exposure)) == []
}

test "a flood of yeses where almost none are expected only warns by dragging the other rows' fit" {
  large = table_of(:logistic, [0, 0, 1, 1], [1990, 2010, 2990, 3010], [5000; 4])
  expect quoted(with_rows(large, 1, 0.0, 20.0, 50.0, 1e-4)) == []
  expect quoted(with_rows(steady(), 1, 0.0, 20.0, 50.0, 1e-4)) != []
}

// The models of some random tables. `shape` has numbers of rows, each with their size. `noise` is
// the spread of a cause that the model can't see.
fn table_models(tables: Size, shape: [(Size, F64)], log_odds: F64, noise: F64) -> List<Model> {
  sizes = runs(shape)
  simulated(tables, (edit rng) => {
    xs = sizes.map(_ => rng.normal())
    yeses = List.filled_by(sizes.size, row => {
      draw_yeses(edit rng, sizes[row], log_odds + 0.3 * xs[row] + noise * rng.normal())
    })

    glm.fit(:logistic, [Predictor { name: "x", values: xs }], yeses, sizes: sizes)
  })
}

test "about 1 true table in 20 gets the warning" {
  (shape, log_odds) = each<(List<(Size, F64)>, F64)>(
    ([(6, 50.0)], 0.0),
    ([(40, 2.0)], 0.0),
    ([(40, 8.0)], -2.5),
    ([(40, 8.0)], 2.5),
    ([(6, 50.0), (100, 1.0)], 0.0),
    ([(10, 20_000.0), (200, 20.0)], -7.0),
    ([(10, 20_000.0), (200, 2.0)], 7.0),
  )

  // This is 5% of 400, give or take three standard deviations.
  expect 7 <= count_warned(table_models(400, shape, log_odds, 0.0)) <= 33
}

test "rows that are left out bring no warning by holding all the degrees of freedom" {
  (size, log_odds) = each((1.0, 0.0), (2.0, -7.0))
  expect count_warned(table_models(200, [(2, 20_000.0), (30, size)], log_odds, 0.0)) <= 10
}

test "yeses with a hidden cause are warned about, even among many rows that can't show it" {
  (shape, log_odds) = each<(List<(Size, F64)>, F64)>(
    ([(20, 50.0)], 0.0),
    ([(1000, 2.0)], 0.0),
    ([(20, 50.0), (1000, 1.0)], 0.0),
    ([(20, 20_000.0), (1000, 20.0)], -7.0),
    ([(20, 20_000.0), (1000, 20.0)], 7.0),
  )
  expect count_warned(table_models(30, shape, log_odds, 1.0)) == 30
}
