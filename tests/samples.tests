// Data that the tests share. reference.py works out the values that they expect of it.

import random

import glm { DevianceTest, Family, Interval, Model, Predictor }

pub data Sample {
  family: Family,
  predictors: List<Predictor>,
  outcomes: List<F64>,
  exposures: List<F64>? = none,
  sizes: List<F64>? = none,
}

pub fn Sample.fit(self) -> Model {
  glm.fit(@family, @predictors, @outcomes, @exposures, sizes: @sizes)
}

pub fn Sample.fit_skipping(self) -> Model {
  glm.fit(@family, @predictors, @outcomes, @exposures, sizes: @sizes, skip_incomplete: true)
}

// The same rows with exposures of 1, 2, 3, 4, 1 and so on, which no intercept can make up for.
pub fn Sample.uneven(self) -> Sample {
  Sample { ..self, exposures: List.filled_by(@outcomes.size, at => F64(1 + at % 4)) }
}

// A row for each of a table's cases. `outcomes` has the cases' own, in the order of their rows.
pub fn Sample.spread(self, outcomes: [F64]) -> Sample {
  sizes = @sizes else panic("only a table can be spread")
  Sample {
    family: @family,
    predictors: @predictors.map(each => Predictor {
      ..each,
      values: for_each_case(each.values, sizes),
    }),
    outcomes,
    exposures: @exposures.map(exposures => for_each_case(exposures, sizes)),
  }
}

// A row for each of a logistic table's cases, with each row's yeses before its noes.
pub fn Sample.as_single_rows(self) -> Sample {
  sizes = @sizes else panic("only a table can be spread")
  @spread(List.filled_by(sizes.size, row => row).flat_map(row => {
    for_each_case([1.0, 0.0], [@outcomes[row], sizes[row] - @outcomes[row]])
  }))
}

fn for_each_case(values: [F64], sizes: [F64]) -> List<F64> {
  runs(List.filled_by(sizes.size, row => {
    (sizes[row].to_int(0, 1_000_000) else panic("too many cases"), values[row])
  }))
}

pub fn floats(values: [Int]) -> List<F64> { values.map(value => F64(value)) }

pub fn column(name: Str, values: [Int]) -> Predictor { Predictor { name, values: floats(values) } }

// The nearest floats to `origin` plus these numbers, once they're divided by `per_unit`.
pub fn decimals(name: Str, origin: Int, numbers: [Int], per_unit: F64) -> Predictor {
  Predictor { name, values: numbers.map(number => F64(origin + number) / per_unit) }
}

// Writes each column with up to `digits` digits, on a scale with its own zero and its own unit.
// Thirds stand for values that were worked out, and not typed in.
pub fn on_any_scales(edit rng: random.Rng, columns: [List<Int>], digits: Int) -> List<Predictor> {
  List.filled_by(columns.size, at => {
    origin = (rng.below(3) - 1) * rng.below((10).pow(digits))
    decimals("x{at}", origin, columns[at], [1.0, 3.0, 10.0, 100.0, 1000.0][rng.below(5)])
  })
}

// Each value, repeated as many times as its count says.
pub fn runs(counts: [(Size, F64)]) -> List<F64> {
  counts.flat_map(((count, value)) => List.filled(count, value))
}

// Whether each number matches to within this share of its magnitude.
pub fn agree(found: [F64], expected: [F64], tolerance: F64 = 1e-7) -> Bool {
  if found.size != expected.size { return false }
  for at, value in expected {
    if not found[at].is_near(value, tolerance * value.abs()) { return false }
  }

  true
}

// Whether a deviance test has these figures.
pub fn matches(found: DevianceTest, drop: F64, degrees: Int, p_value: F64) -> Bool {
  found.degrees == degrees and agree([found.drop, found.p_value], [drop, p_value], 1e-6)
}

// A table with one predictor, named x.
pub fn table_of(family: Family, xs: [Int], totals: [Int], sizes: [Int]) -> Sample {
  Sample { family, predictors: [column("x", xs)], outcomes: floats(totals), sizes: floats(sizes) }
}

// The numbers to four decimal places.
pub fn rounded(values: [F64]) -> Text { values.map(value => value.to_fixed(4)).join(" ") }

pub fn value_and_ends(interval: Interval) -> List<F64> {
  [interval.value, interval.low, interval.high]
}

pub fn shown(interval: Interval) -> Text { rounded(value_and_ends(interval)) }

// The dispersion and the p-value that the sample's warning quotes, or nothing if it gets none.
pub fn quoted(sample: Sample) -> List<F64> {
  warning = sample.fit().overdispersion() else return []
  [warning.dispersion, warning.p_value]
}

// Deaths out of 20 at each of four doses.
pub fn doses() -> Sample { table_of(:logistic, [1, 2, 3, 4], [2, 9, 13, 19], [20; 4]) }

// Hours of study, and whether the student passed.
pub fn exams() -> Sample {
  quarters = [2, 3, 4, 5, 6, 7, 7, 8, 9, 10, 11, 12, 13, 14, 16, 17, 18, 19, 20, 22]
  Sample {
    family: :logistic,
    predictors: [Predictor { name: "hours", values: quarters.map(each => F64(each) / 4.0) }],
    outcomes: floats([0, 0, 0, 0, 0, 0, 1, 0, 1, 0, 1, 0, 1, 0, 1, 1, 1, 1, 1, 1]),
  }
}

// Coronary deaths among British doctors, with person-years as the exposure (Doll and Hill, 1966).
pub fn doctors() -> Sample {
  Sample {
    family: :poisson,
    predictors: [
      column("smokes", [1, 1, 1, 1, 1, 0, 0, 0, 0, 0]),
      column("age", [40, 50, 60, 70, 80, 40, 50, 60, 70, 80]),
    ],
    outcomes: floats([32, 104, 206, 186, 102, 2, 12, 28, 28, 31]),
    exposures: floats([52407, 43248, 28612, 12663, 5317, 18790, 10673, 5710, 2585, 1462]),
  }
}

// Made-up counts of 0, 1 and more, by a machine's age, with its months in use as the exposure.
pub fn faults() -> Sample {
  Sample {
    family: :poisson,
    predictors: [column("age", [1, 2, 3, 4, 5, 6, 7, 8])],
    outcomes: floats([0, 1, 5, 0, 1, 1, 9, 2]),
    exposures: floats([2, 3, 1, 4, 2, 1, 3, 5]),
  }
}

// Seconds for blood to clot, by percent of plasma and lot of agent (McCullagh and Nelder, 1989).
pub fn clotting() -> Sample {
  Sample {
    family: :gamma,
    predictors: [
      column("plasma", [5, 10, 15, 20, 30, 40, 60, 80, 100, 5, 10, 15, 20, 30, 40, 60, 80, 100]),
      column("lot", [0, 0, 0, 0, 0, 0, 0, 0, 0, 1, 1, 1, 1, 1, 1, 1, 1, 1]),
    ],
    outcomes: floats([118, 58, 42, 35, 27, 25, 21, 19, 18, 69, 35, 26, 21, 18, 16, 13, 12, 12]),
  }
}
