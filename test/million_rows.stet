// Fits a million rows of each family, where sums round the most, and checks that the fit converges
// on the coefficients that the rows were drawn from.

import random

import glm { Family, Predictor }

const row_count = 1_000_000
const truth = [-0.5, 0.4, -0.3, 0.0]

fn draw(edit rng: random.Rng, family: Family, linear: F64) -> F64 {
  match family {
    :logistic => if rng.float() < 1.0 / (1.0 + (-linear).exp()) { 1.0 } else { 0.0 }
    :gamma => linear.exp() * (wait(edit rng) + wait(edit rng)) / 2.0
    :poisson => {
      var count = 0.0, time = wait(edit rng)
      while time < linear.exp() {
        count += 1.0
        time += wait(edit rng)
      }

      count
    }
  }
}

// The time to the next of some events that come once in each unit of time, on average.
fn wait(edit rng: random.Rng) -> F64 { -(1.0 - rng.float()).ln() }

fn main() {
  var rng = random.new(1)
  predictors = List.filled_by(truth.size - 1, at => Predictor {
    name: "x{at}",
    values: List.filled_by(row_count, _ => rng.normal()),
  })

  exposures = List.filled_by(row_count, _ => 0.5 + 2.0 * rng.float())
  for family in Family.all {
    outcomes = List.filled_by(row_count, row => {
      var linear = truth[0] + exposures[row].ln()
      for at, predictor in predictors { linear += truth[at + 1] * predictor.values[row] }
      draw(edit rng, family, linear)
    })

    model = glm.fit(family, predictors, outcomes, exposures)

    // Each standard error is at most 0.0023, so this is over four of them.
    for at, found in model.coefficients() {
      if not found.is_near(truth[at], 0.01) { panic("{family} coefficient {at} is {found}") }
    }

    if model.deviances().size > 10 { panic("{family} took {model.deviances().size - 1} steps") }

    // At the best fit, the predictions add up to the outcomes, or for gamma their ratios average 1.
    var excess = 0.0
    for row, prediction in model.predict(predictors, exposures) {
      unit = if family == :gamma { prediction.value } else { 1.0 }
      excess += (outcomes[row] - prediction.value) / unit
    }

    if not excess.is_near(0.0, 0.01) { panic("{family} predictions are off by {excess} in all") }
  }
}
