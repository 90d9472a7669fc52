// Scatters incomplete rows through random data, and checks that skipping them changes nothing.

import random

import glm { Family, InputError, Model, Predictor }

import ./samples { Sample }

// A row is its outcome, its exposure, its size and then its predictors.
type Row = List<F64>

data Layout { family: Family, predictor_count: Size, has_exposures: Bool, has_sizes: Bool }

fn Layout.sample(self, rows: [Row]) -> Sample {
  Sample {
    family: @family,
    predictors: List.filled_by(@predictor_count, at => Predictor {
      name: "x{at}",
      values: rows.map(row => row[3 + at]),
    }),
    outcomes: rows.map(row => row[0]),
    exposures: if @has_exposures { rows.map(row => row[1]) } else { none },
    sizes: if @has_sizes { rows.map(row => row[2]) } else { none },
  }
}

// The places in a row that the fit is given.
fn Layout.places(self) -> List<Int> {
  List
    .filled_by(3 + @predictor_count, at => at)
    .filter(at => (at != 1 or @has_exposures) and (at != 2 or @has_sizes))
}

fn Layout.good_row(self, edit rng: random.Rng) -> Row {
  size = if @has_sizes and rng.below(4) > 0 { 2 + rng.below(20) } else { 1 }
  outcome = match @family {
    :logistic => F64(rng.below(size + 1))
    :poisson => F64(rng.below(20))
    :gamma => rng.normal().exp()
  }

  [outcome, 0.5 + rng.float(), F64(size)] + List.filled_by(@predictor_count, _ => F64(rng.below(4)))
}

// Its outcome is possible or missing, and the rest of it may be anything.
fn Layout.incomplete_row(self, edit rng: random.Rng) -> Row {
  var row = @good_row(edit rng)
  if rng.below(3) == 0 { row[1 + rng.below(row.size - 1)] = F64.infinity() }
  places = @places()
  for _ in 0..=rng.below(2) { row[places[rng.below(places.size)]] = F64.nan() }
  row
}

// Floats print with all their digits, so this compares them exactly.
fn answers(model: Model, sample: Sample) -> List<Text> {
  tests =
    [model.test_against_null()] + sample.predictors.map(each => model.test_without([each.name[..]]))
  [
    "{model.estimates()} {model.baseline()} {model.deviances()} {model.residual_degrees()}",
    "{tests} {model.predict(sample.predictors, sample.exposures)}",
    model.dispersion().map(found => "{found}") else "none",
    model.test_goodness_of_fit().map(found => "{found}") else "none",
    model.overdispersion().map(found => "{found.dispersion} {found.p_value}") else "none",
    model.summary().lines().filter(line => not line.starts_with("Skipped")).join("\n"),
  ]
}

// A failure's cause, and the rows that it names.
fn blame(error: InputError) -> (Text, List<Int>) {
  match error {
    :impossible_outcomes(family, rows) => ("{family} outcomes", rows)
    :predictor_not_finite(name, rows) => (name, rows)
    :impossible_exposures(rows) => ("exposures", rows)
    :impossible_sizes(rows) => ("sizes", rows)
    else => ("{error}", [])
  }
}

test "skipping gives the answers or the failure of the complete rows alone" (seed: u32) {
  var rng = random.new(seed)
  layout = Layout {
    family: each(Family.all),
    predictor_count: rng.below(4),
    has_exposures: each(false, true),
    has_sizes: each(false, true),
  }

  var rows = List<Row>(), kept = List<Int>(), skipped = List<Int>()
  for number in 1..=rng.below(20) {
    if rng.below(3) == 0 {
      rows.push(layout.incomplete_row(edit rng))
      skipped.push(number)
    } else {
      var row = layout.good_row(edit rng)
      if rng.below(25) == 0 { row[rng.below(row.size)] = F64.infinity() }
      rows.push(row)
      kept.push(number)
    }
  }

  (given, complete) = (layout.sample(rows), layout.sample(kept.map(number => rows[number - 1])))
  if not skipped.is_empty() { expect given.fit() fails InputError(_) }

  expected = complete.fit() catch failure {
    if failure is InputError(error) {
      (cause, blamed) = blame(error)
      expect given.fit_skipping() fails InputError(found)
        and blame(found) == (cause, blamed.map(row => kept[row - 1]))
    } else {
      expect (given.fit_skipping().summary() catch found { "{found}" }) == "{failure}"
    }

    return
  }

  model = given.fit_skipping()
  expect answers(model, complete) == answers(expected, complete)
  expect model.skipped_rows() == skipped and expected.skipped_rows().is_empty()
}
