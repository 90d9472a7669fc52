test "deviances match the textbook formulas" {
  expect deviance(:logistic, 1.0, (3.0).ln()).is_near(-2.0 * (0.75).ln(), 1e-14)
  expect deviance(:logistic, 0.0, (3.0).ln()).is_near(-2.0 * (0.25).ln(), 1e-14)
  expect deviance(:poisson, 0.0, (3.0).ln()).is_near(6.0, 1e-14)
  expect deviance(:poisson, 6.0, (3.0).ln()).is_near(2.0 * (6.0 * (2.0).ln() - 3.0), 1e-14)
  expect deviance(:gamma, 6.0, (3.0).ln()).is_near(2.0 * (1.0 - (2.0).ln()), 1e-14)
}

test "the score and the curvature are derivatives of the deviance" {
  (family, outcome) = each(
    (Family.logistic, 0.0),
    (Family.logistic, 1.0),
    (Family.poisson, 0.0),
    (Family.poisson, 4.0),
    (Family.gamma, 0.7),
  )
  linear = each(-2.0, 0.0, 1.5)
  (below, above) = (linear - 1e-5, linear + 1e-5)
  slope = (deviance(family, outcome, above) - deviance(family, outcome, below)) / 2e-5
  bend = (score(family, outcome, above) - score(family, outcome, below)) / 2e-5
  expect score(family, outcome, linear).is_near(-slope / 2.0, 1e-8)
  expect curvature(family, outcome, linear).is_near(-bend, 1e-8)
}

test "a probability that rounds to 1 keeps a finite deviance, and its score" {
  expect deviance(:logistic, 0.0, 1000.0) == 2000.0
  expect (score(:logistic, 1.0, 50.0) / (-50.0).exp()).is_near(1.0, 1e-14)
  expect (curvature(:logistic, 1.0, 50.0) / (-50.0).exp()).is_near(1.0, 1e-14)
}

test "the starting intercept is the overall odds, rate or mean" {
  hours = [(2.0).ln(), (8.0).ln()]
  expect starting_intercept(:logistic, [1.0, 0.0, 0.0], [0.0; 3]).exp().is_near(0.5, 1e-14)
  expect starting_intercept(:poisson, [1.0, 4.0], hours).exp().is_near(0.5, 1e-14)
  expect starting_intercept(:gamma, [4.0, 8.0], hours).exp().is_near(1.5, 1e-14)
}
