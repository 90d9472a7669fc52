// Which models get the goodness-of-fit test.

import glm

import ./samples { floats, rounded, runs }

test "there's no test where rows expect too few events" {
  counts = runs([(368, 0.0), (368, 1.0), (184, 2.0), (61, 3.0), (15, 4.0), (4, 5.0)])
  expect glm.fit(:poisson, [], counts).test_goodness_of_fit() is none

  yeses = runs([(50, 0.0), (100, 1.0), (50, 2.0)])
  expect glm.fit(:logistic, [], yeses, sizes: List.filled(200, 2.0)).test_goodness_of_fit() is none
}

test "the limit is twice the square root of the degrees of freedom" {
  // The sums are 4.17 and 3.57, and the limit is 4.
  expect glm.fit(:poisson, [], floats([0, 1, 1, 2, 2])).test_goodness_of_fit() is none
  expect glm.fit(:poisson, [], floats([0, 1, 1, 2, 3])).test_goodness_of_fit() is some(found)
    and rounded([found.p_value]) == "0.3247"
}
