// Fits a million rows with holes in every predictor, and checks the model against one that's fitted
// on the complete rows alone.

import random

import glm { Predictor }

const row_count = 1_000_000
const predictor_count = 10

fn main() {
  var rng = random.new(1)
  predictors = List.filled_by(predictor_count, at => Predictor {
    name: "x{at}",
    values: List.filled_by(row_count, _ => if rng.below(20) == 0 {
      F64.nan()
    } else {
      rng.normal()
    }),
  })

  counts = List.filled_by(row_count, _ => F64(rng.below(5)))
  start = Clock.monotonic()
  model = glm.fit(:poisson, predictors, counts, skip_incomplete: true)
  Console.print("{Clock.monotonic() - start} to skip {model.skipped_rows().size} rows and fit")

  var kept = List<Int>(), skipped = List<Int>()
  for at in 0..row_count {
    if predictors.any(each => each.values[at].is_nan()) {
      skipped.push(at + 1)
    } else {
      kept.push(at)
    }
  }

  complete = predictors.map(each => Predictor { ..each, values: kept.map(at => each.values[at]) })
  expected = glm.fit(:poisson, complete, kept.map(at => counts[at]))
  if model.skipped_rows() != skipped { panic("the wrong rows are listed") }
  if model.estimates() != expected.estimates() { panic("the estimates differ") }
  if model.test_without(["x0"]) != expected.test_without(["x0"]) { panic("the tests differ") }
}
