// Groups that each have yeses and noes, and a coefficient of their own, always have a best fit.

import glm { Predictor }

import ./samples { Sample, agree, column, floats }

// A predictor for each group but the first. `groups` has each row's group, counting from 0.
fn indicators(groups: [Int]) -> List<Predictor> {
  List.filled_by(groups.max() else 0, at => {
    column("group {at + 1}", groups.map(group => if group == at + 1 { 1 } else { 0 }))
  })
}

test "a yes and a no with different exposures fit beside a large group with few yeses" {
  sample = Sample {
    family: :logistic,
    predictors: indicators([0, 1, 1]),
    outcomes: floats([50, 1, 0]),
    exposures: floats([1, 4, 1]),
    sizes: floats([50_000, 1, 1]),
  }

  // The pair's best odds are 2 and 1/2, and the large group's are 1/999.
  expect agree([sample.fit().estimates()[0].ratio.value], [499.5])
}
