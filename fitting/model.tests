import ../glm
import ../tests/indicators { indicators }

test "the sum that measures thin data is the one that's worked out by hand" {
  // Eight groups of two rows, with a predictor for each group but the first.
  counts: List<F64> = [0, 1, 0, 1, 0, 4, 0, 2, 3, 5, 0, 2, 1, 5, 0, 3]
  predictors = indicators(List.filled_by(counts.size, row => row / 2))
  tally = glm.fit(:poisson, predictors, counts).tally()
  expect tally.overfit.to_fixed(4) == "1.6446" and tally.is_overfitted()

  // These are its two limits.
  expect (0.5 * tally.degrees.sqrt()).to_fixed(4) == "1.3229"
  expect (0.2 * tally.excess).to_fixed(4) == "1.6333"
}
