test "deviances match the textbook formulas" {
  expect deviance(:logistic, 1.0, 1.0, (3.0).ln()).is_near(-2.0 * (0.75).ln(), 1e-14)
  expect deviance(:logistic, 0.0, 1.0, (3.0).ln()).is_near(-2.0 * (0.25).ln(), 1e-14)
  expect deviance(:poisson, 0.0, 1.0, (3.0).ln()).is_near(6.0, 1e-14)
  expect deviance(:poisson, 6.0, 1.0, (3.0).ln()).is_near(2.0 * (6.0 * (2.0).ln() - 3.0), 1e-14)
  expect deviance(:gamma, 6.0, 1.0, (3.0).ln()).is_near(2.0 * (1.0 - (2.0).ln()), 1e-14)
}

test "the score and the curvature are derivatives of the deviance" {
  (family, outcome, size) = each(
    (Family.logistic, 0.0, 1.0),
    (Family.logistic, 1.0, 1.0),
    (Family.poisson, 0.0, 1.0),
    (Family.poisson, 4.0, 1.0),
    (Family.gamma, 0.7, 1.0),
    (Family.logistic, 0.0, 5.0),
    (Family.logistic, 2.0, 5.0),
    (Family.logistic, 5.0, 5.0),
    (Family.poisson, 0.0, 3.0),
    (Family.poisson, 4.0, 3.0),
    (Family.gamma, 0.7, 3.0),
  )
  linear = each(-2.0, 0.0, 1.5)
  (below, above) = (linear - 1e-5, linear + 1e-5)
  slope = (deviance(family, outcome, size, above) - deviance(family, outcome, size, below)) / 2e-5
  bend = (score(family, outcome, size, above) - score(family, outcome, size, below)) / 2e-5
  expect score(family, outcome, size, linear).is_near(-slope / 2.0, 1e-8)
  expect curvature(family, outcome, size, linear).is_near(-bend, 1e-8)
}

test "a probability that rounds to 1 keeps a finite deviance, and its score" {
  expect deviance(:logistic, 0.0, 1.0, 1000.0) == 2000.0
  expect (score(:logistic, 1.0, 1.0, 50.0) / (-50.0).exp()).is_near(1.0, 1e-14)
  expect (curvature(:logistic, 1.0, 1.0, 50.0) / (-50.0).exp()).is_near(1.0, 1e-14)
}

test "the starting intercept is the overall odds, rate or mean" {
  hours = [(2.0).ln(), (8.0).ln()]
  expect starting_intercept(:logistic, [1.0, 0.0, 0.0], [1.0; 3], [0.0; 3])
    .exp()
    .is_near(0.5, 1e-14)
  expect starting_intercept(:poisson, [1.0, 4.0], [1.0; 2], hours).exp().is_near(0.5, 1e-14)
  expect starting_intercept(:gamma, [4.0, 8.0], [1.0; 2], hours).exp().is_near(1.5, 1e-14)
}

test "the starting intercept is for one case" {
  (sizes, hours) = ([3.0, 5.0], [(2.0).ln(), (8.0).ln()])
  expect starting_intercept(:logistic, [1.0, 1.0], sizes, [0.0; 2]).exp().is_near(1.0 / 3.0, 1e-14)
  expect starting_intercept(:poisson, [3.0, 20.0], sizes, hours).exp().is_near(0.5, 1e-14)
  expect starting_intercept(:gamma, [4.0, 80.0], sizes, hours).exp().is_near(1.5, 1e-14)
}

test "a total's deviance matches the textbook formulas" {
  (linear, ln_2) = ((3.0).ln(), (2.0).ln())
  mixed = 2.0 * (3.0 * (3.0 / 6.0).ln() + 5.0 * (5.0 / 2.0).ln())
  expect deviance(:logistic, 3.0, 8.0, linear).is_near(mixed, 1e-13)
  expect deviance(:logistic, 8.0, 8.0, linear).is_near(-16.0 * (0.75).ln(), 1e-13)
  expect deviance(:poisson, 0.0, 4.0, linear).is_near(24.0, 1e-13)
  expect deviance(:poisson, 24.0, 4.0, linear).is_near(2.0 * (24.0 * ln_2 - 12.0), 1e-13)
  expect deviance(:gamma, 24.0, 4.0, linear).is_near(8.0 * (1.0 - ln_2), 1e-13)
}

test "a huge row that's fitted exactly has next to no deviance" {
  (yeses, noes) = each((1200.0, 1e15), (1e15, 1200.0), (3e14, 7e14))
  expect 0.0 <= deviance(:logistic, yeses, yeses + noes, (yeses / noes).ln()) < 1e-15
}

test "an average that's too small for a float still has a logarithm" {
  expect log_average(1e-300, 1e100).is_near(-400.0 * (10.0).ln(), 1e-12)
}
