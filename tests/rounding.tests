// Decimals that are far from 0 are rounded by a large share of their spread. That rounding mustn't
// be fitted.

import random

import glm { Predictor }

import ./samples { decimals, floats, on_any_scales, rounded }

test "a length is redundant beside its start and end, wherever the clock starts" {
  origin = each(0, 17_000_000_000)
  start = decimals("start", origin, [1, 602, 1207, 1804, 2409, 3003], 10.0)
  end = decimals("end", origin, [13, 609, 1228, 1819, 2413, 3021], 10.0)
  length = decimals("length", 0, [12, 7, 21, 15, 4, 18], 10.0)
  counts = floats([4, 2, 9, 5, 3, 7])
  expect glm.fit(:poisson, [start, end, length], counts) fails :redundant_predictor("length")

  ratios = glm.fit(:poisson, [start, end], counts).estimates().map(each => each.ratio.value)
  expect rounded(ratios) == "0.4525 2.2111"
}

test "a predictor that only varies by rounding is redundant, unless it separates the outcomes" {
  x = Predictor { name: "x", values: [0.3, 0.3, 0.1 + 0.2, 0.3, 0.3, 0.1 + 0.2] }
  expect glm.fit(:poisson, [x], floats([4, 2, 9, 5, 3, 7])) fails :redundant_predictor("x")
  expect glm.fit(:logistic, [x], floats([0, 0, 1, 0, 0, 1])) fails :separated_by(["x"])
}

// Up to three columns of whole numbers, and then one that's a combination of them all plus `gaps`.
// The first few rows keep all but the last independent.
fn related_columns(edit rng: random.Rng, gaps: [Int]) -> List<List<Int>> {
  spread = [4, 100, 10_000][rng.below(3)]
  free = List.filled_by(1 + rng.below(3), at => {
    List.filled_by(gaps.size, row => {
      if row < 4 {
        if row == at { spread } else { 0 }
      } else {
        rng.below(spread)
      }
    })
  })

  var last = copy gaps
  for numbers in free {
    factor = [-2, -1, 1, 3][rng.below(4)]
    for row, number in numbers { last[row] += factor * number }
  }

  free + [last]
}

test "on any scales, a predictor is redundant just when it is in whole numbers" (seed: u32) {
  var rng = random.new(seed)
  (digits, gap) = (each(4, 7, 10, 12), each(0, 1))
  gaps = List.filled(5 + rng.below(40), 0) + [gap]
  predictors = on_any_scales(edit rng, related_columns(edit rng, gaps), digits)
  counts = gaps.map(_ => F64(1 + rng.below(9)))
  if gap == 0 {
    expect glm.fit(:poisson, predictors, counts) fails :redundant_predictor(name)
      and name == "x{predictors.size - 1}"
  } else {
    expect glm.fit(:poisson, predictors, counts) succeeds
  }
}

test "a difference of 1 part in 10^15 is rounding, and one of 1 in 10^14 isn't, even in one row" {
  (size, row_count) = (each(1e-200, 0.3, -1.7e9, 1e200), each(4, 100_000))
  counts = List.filled_by(row_count, row => F64(1 + row % 3))
  (others, share) = (List.filled(row_count - 1, size), each(1e-15, 1e-14))
  x = Predictor { name: "x", values: others + [size + size * share] }
  if share == 1e-15 {
    expect glm.fit(:poisson, [x], counts) fails :redundant_predictor("x")
  } else {
    expect glm.fit(:poisson, [x], counts) succeeds
  }
}

test "a short length is redundant beside starts and ends that span years, in many rows" {
  var rng = random.new(each(1..=8))
  starts = List.filled_by(300_000, _ => rng.between(-100_000_000, 100_000_000))
  lengths = starts.map(_ => rng.below(10))
  predictors = [
    decimals("start", 0, starts, 10.0),
    decimals("end", 0, List.filled_by(starts.size, row => starts[row] + lengths[row]), 10.0),
    decimals("length", 0, lengths, 10.0),
  ]

  expect glm.fit(:poisson, predictors, starts.map(_ => 1.0)) fails :redundant_predictor("length")
}

fn pressures(origin: Int, fifth_after: Int) -> List<Predictor> {
  [
    decimals("before", origin, [1340, 1360, 1380, 1370, 1370, 1310], 100.0),
    decimals("after", origin, [1370, 1370, 1410, 1410, fifth_after, 1340], 100.0),
  ]
}

test "readings that a rise of 0.3 separates are refused, and ones that really overlap are fitted" {
  (origin, answers) = (each(0, 100_000), floats([0, 0, 0, 1, 1, 0]))
  expect glm.fit(:logistic, pressures(origin, 1400), answers) fails :separated_by_combination([
    "before", "after",
  ])
  expect rounded([glm.fit(:logistic, pressures(origin, 1399), answers).deviance()]) == "4.1785"
}

test "counts that two temperatures separate are refused" {
  before = Predictor { name: "before", values: [36.51, 36.52, 36.53, 36.51, 36.55] }
  after = Predictor { name: "after", values: [36.54, 36.55, 36.56, 36.54, 36.56] }
  expect glm.fit(:poisson, [before, after], [4, 4, 0, 2, 0]) fails :separated_by_combination([
    "before", "after",
  ])
}

test "on any scales, a combination with many ties is named, without one that plays no part" (
  seed: u32,
) {
  var rng = random.new(seed)
  (family, digits) = (each(glm.Family.logistic, glm.Family.poisson), each(4, 8, 12))

  // Each of the first 12 points has both outcomes, so only the last row can gain.
  gaps = List.filled(12 + rng.below(200), 0) + [-1]
  columns = related_columns(edit rng, gaps) + [gaps.map(_ => rng.below(1000))]
  twice = columns.map(numbers => numbers[..12] + numbers)
  outcomes = List.filled(12, 1.0) + List.filled_by(gaps.size, row => {
    if row < 12 or gaps[row] < 0 { 0.0 } else { F64(rng.below(2)) }
  })

  predictors = on_any_scales(edit rng, twice, digits)
  expect glm.fit(family, predictors, outcomes) fails glm.Separation.separated_by_combination(names)
    and names == predictors[..predictors.size - 1].map(each => each.name)
}

test "one separated row is found among thousands of ties, whose rounding adds up to more" {
  var rng = random.new(each(1..=20))
  starts = List.filled_by(5000, _ => rng.below(4))
  ends = [starts[0] + 2] + starts[1..].map(start => start + 3)
  answers = [0.0] + starts[1..].map(_ => if rng.chance(0.1) { 1.0 } else { 0.0 })
  origin = 17_000_000_000_000 + rng.below(10)
  predictors = [decimals("start", origin, starts, 10.0), decimals("end", origin, ends, 10.0)]
  expect glm.fit(:logistic, predictors, answers) fails :separated_by_combination(["start", "end"])
}

test "a combination may overlap by 1 part in 10^15 of its values, and not by 1 in 10^13" {
  (size, share) = (each(1e6, 1.7e9, -1e11), each(1e-15, 1e-13))
  before = [0.0, 2.0, 1.0, 1.0, 1.0].map(value => size + value)
  after = [0.0, 2.0, 1.0 - share * size.abs(), 2.0, 0.0].map(value => size + value)
  predictors = [
    Predictor { name: "before", values: before },
    Predictor { name: "after", values: after },
  ]
  if share == 1e-15 {
    expect glm.fit(:logistic, predictors, [0, 0, 1, 1, 0]) fails :separated_by_combination(_)
  } else {
    expect glm.fit(:logistic, predictors, [0, 0, 1, 1, 0]) succeeds
  }
}

test "one predictor gets no allowance for rounding, even beside another" {
  start = 1.7e9
  x = Predictor { name: "x", values: [-2.0, -1.0, 3e-7, 0.0, 1.0, 2.0].map(each => start + each) }
  predictors = each<List<Predictor>>([x], [x, decimals("z", 0, [1, 4, 2, 2, 5, 0], 1.0)])
  expect glm.fit(:logistic, predictors, floats([0, 0, 0, 1, 1, 1])) succeeds
}

test "each of two predictors that only rounding would let separate loses its allowance" {
  start = 1.7e9
  x = Predictor { name: "x", values: [-2.0, -1.0, 3e-7, 0.0, 1.0, 2.0].map(each => start + each) }
  z = Predictor { name: "z", values: [-1.0, -5.0, 3e-7, 0.0, 4.0, 1.0].map(each => start + each) }
  expect glm.fit(:logistic, [x, z], floats([0, 0, 0, 1, 1, 1])) succeeds
}
