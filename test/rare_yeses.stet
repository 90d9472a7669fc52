// Fits a million single rows with rare yeses and a group of five, which should take about as long
// as the same rows without that group.

import glm { Model }

import ../tests/indicators { indicators }

data Group { yeses: Size, size: Size }

// Fits a row for each case, with a predictor for each group but the first.
fn timed_fit(groups: [Group]) -> (Model, Duration) {
  members = List.filled_by(groups.size, at => List.filled(groups[at].size, at))
  predictors = indicators(members.flat_map(each => each))
  outcomes = groups.flat_map(each => List.filled_by(each.size, at => if at < each.yeses {
    1.0
  } else {
    0.0
  }))

  start = Clock.monotonic()
  model = glm.fit(:logistic, predictors, outcomes)
  (model, Clock.monotonic() - start)
}

fn main() {
  groups = [
    Group { yeses: 10, size: 650_000 },
    Group { yeses: 800, size: 350_000 },
    Group { yeses: 4, size: 5 },
  ]

  (_, without) = timed_fit(groups[..2])
  (model, time) = timed_fit(groups)
  Console.print("{time} to fit, and {without} without the small group")

  ratios = model.estimates().map(estimate => estimate.ratio.value)
  if not (ratios[0].is_near(148.9095, 1e-4) and ratios[1].is_near(259_996.0, 0.1)) {
    panic("the ratios are {ratios}")
  }

  if time > without * 8 { panic("the small group made the fit slow") }
}
