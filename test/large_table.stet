// Fits a table of a million rows of each family, with up to a billion cases in a row, and checks
// that it finds the truth and warns only when it should.

import random

import glm { Family, Predictor }

const row_count = 1_000_000
const truth = [-0.5, 0.4, -0.3, 0.0]

// A total of so many cases is close to normal. `spread` is 1 if it varies as the family says.
fn draw(edit rng: random.Rng, family: Family, size: F64, linear: F64, spread: F64) -> F64 {
  mean = if family == :logistic { 1.0 / (1.0 + (-linear).exp()) } else { linear.exp() }
  if size == 1.0 {
    return if rng.float() < mean { 1.0 } else { 0.0 }
  }

  variance = match family {
    :logistic => mean * (1.0 - mean)
    :poisson => mean
    :gamma => mean * mean
  }

  (size * mean + spread * (size * variance).sqrt() * rng.normal()).round()
}

fn main() {
  var rng = random.new(1)
  predictors = List.filled_by(truth.size - 1, at => Predictor {
    name: "x{at}",
    values: List.filled_by(row_count, _ => rng.normal()),
  })

  for (family, spread) in [
    (Family.logistic, 1.0),
    (Family.logistic, 1.1),
    (Family.poisson, 1.0),
    (Family.gamma, 1.0),
  ] {
    // One logistic row in ten is a single case.
    sizes = List.filled_by(row_count, row => {
      if family == :logistic and row % 10 == 0 {
        1.0
      } else {
        (10.0).pow(4.0 + 5.0 * rng.float()).floor()
      }
    })

    totals = List.filled_by(row_count, row => {
      var linear = truth[0]
      for at, predictor in predictors { linear += truth[at + 1] * predictor.values[row] }
      draw(edit rng, family, sizes[row], linear, spread)
    })

    start = Clock.monotonic()
    model = glm.fit(family, predictors, totals, sizes: sizes)
    fitted = Clock.monotonic()
    warning = model.overdispersion()
    Console.print("{family}: {fitted - start} to fit, and {Clock.monotonic() - fitted} to warn")

    // Each standard error is at most 3e-7, so this is over six of them.
    for at, found in model.coefficients() {
      if not found.is_near(truth[at], 2e-6) { panic("{family} coefficient {at} is {found}") }
    }

    if model.deviances().size > 10 { panic("{family} took {model.deviances().size - 1} steps") }
    if (warning is not none) != (spread > 1.0) { panic("{family} has the wrong warning") }
    found = warning?.dispersion else model.dispersion() else panic("degrees are left")
    if not found.is_near(spread * spread, 0.01) { panic("{family} has a dispersion of {found}") }
  }
}
