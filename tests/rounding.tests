// Decimals that are far from 0 are rounded by a large share of their spread. That rounding mustn't
// be fitted.

import glm { Predictor }

import ./samples { floats, rounded }

// The nearest floats to `origin` plus these numbers, once they're divided by `per_unit`.
fn decimals(name: Str, origin: Int, numbers: [Int], per_unit: F64) -> Predictor {
  Predictor { name, values: numbers.map(number => F64(origin + number) / per_unit) }
}

test "a length is redundant beside its start and end, wherever the clock starts" {
  origin = each(0, 17_000_000_000)
  start = decimals("start", origin, [1, 602, 1207, 1804, 2409, 3003], 10.0)
  end = decimals("end", origin, [13, 609, 1228, 1819, 2413, 3021], 10.0)
  length = decimals("length", 0, [12, 7, 21, 15, 4, 18], 10.0)
  counts = floats([4, 2, 9, 5, 3, 7])
  expect glm.fit(:poisson, [start, end, length], counts) fails :redundant_predictor("length")

  ratios = glm.fit(:poisson, [start, end], counts).estimates().map(each => each.ratio.value)
  expect rounded(ratios) == "0.4525 2.2111"
}

test "a predictor that only varies by rounding is redundant, unless it separates the outcomes" {
  x = Predictor { name: "x", values: [0.3, 0.3, 0.1 + 0.2, 0.3, 0.3, 0.1 + 0.2] }
  expect glm.fit(:poisson, [x], floats([4, 2, 9, 5, 3, 7])) fails :redundant_predictor("x")
  expect glm.fit(:logistic, [x], floats([0, 0, 1, 0, 0, 1])) fails :separated_by(["x"])
}
