// Tables whose rows stand for many cases.

import glm { Family, Length, Predictor }

import ./samples { Sample, agree, column, doses, floats, rounded, shown, table_of }

test "a dose table gets the answers of its cases, and a deviance and dispersion of its own" {
  model = doses().fit()
  expect shown(model.estimates()[0].ratio) == "4.3980 2.3704 8.1597"
  expect shown(model.predict([Predictor { name: "x", values: [2.5] }])[0]) == "0.5608 0.4207 0.6920"
  expect rounded([model.test_against_null().drop]) == "34.7305"
  expect rounded([model.deviance(), model.null_deviance()]) == "1.3552 36.0858"
  expect model.residual_degrees() == 2 and rounded([model.dispersion() else 0.0]) == "0.6802"
  expect model.overdispersion() is none
}

test "two rows of a billion views fit, with no degrees left" {
  model = table_of(:logistic, [0, 1], [1200, 1500], [1_000_000_000; 2]).fit()
  expect shown(model.estimates()[0].ratio) == "1.2500 1.1586 1.3486"
  expect rounded([model.test_against_null().drop]) == "33.4023"
  expect model.dispersion() is none and model.test_goodness_of_fit() is none
  expect model.overdispersion() is none
}

fn out_of_ten(yeses: [Int]) -> Sample { table_of(:logistic, [1, 2, 3], yeses, [10; 3]) }

test "a row with some yeses and some noes is on both sides" {
  expect out_of_ten(each([0, 4, 10], [1, 10, 10], [10, 10, 9])).fit() fails :separated_by(["x"])
  expect out_of_ten(each([10, 10, 10], [0, 0, 0])).fit() fails :same_outcomes
  expect shown(out_of_ten([0, 4, 9]).fit().estimates()[0].ratio) == "22.2915 2.7174 182.8655"
  expect out_of_ten([1, 1, 1]).fit() succeeds
}

test "impossible totals are refused first, and then bad sizes" {
  sizes = [10.0, 10.0, 0.0, 10.0, 1.5]
  expect glm.fit(:logistic, [], [3, 11, 7, 2.5, 4], sizes: sizes) fails :impossible_outcomes(
    :logistic,
    [2, 4],
  )
  expect glm.fit(:logistic, [], [3, 10, 7, 2, 4], sizes: sizes) fails :impossible_sizes([3, 5])
  expect glm.fit(each(Family.all), [], [3, 11], sizes: [10]) fails :wrong_size_length(Length {
    expected: 2,
    found: 1,
  })
}

test "a fit needs enough rows, however many cases they have" {
  expect table_of(:logistic, [1], [4], [100]).fit() fails :too_few_rows(2)
  expect table_of(:gamma, [1, 2], [4, 9], [100, 100]).fit() fails :too_few_rows(3)
}

test "a gamma row with more claims weighs more" {
  model = table_of(:gamma, [0, 0, 1, 1], [9000, 1500, 6000, 9000], [9, 1, 4, 4]).fit()
  x = model.estimates()[0]
  expect agree([model.baseline().value], [1050.0])
  expect shown(x.ratio) == "1.7857 0.6282 5.0762" and rounded([x.p_value]) == "0.1396"
  expect rounded([model.deviance(), model.dispersion() else 0.0]) == "0.4914 0.2620"
  expect model.residual_degrees() == 2
}

test "each of a row's shifts has the row's exposure" {
  calls = table_of(:poisson, [0, 1], [16, 37], [3, 2])
  model = each(
    Sample { ..calls, exposures: floats([10, 13]) },
    Sample { ..calls, exposures: floats([30, 26]), sizes: none },
  ).fit()
  expect shown(model.estimates()[0].ratio) == "2.6683 1.4844 4.7964"
  expect rounded([model.baseline().value]) == "0.5333"
}

test "a fixed price doesn't depend on an unrelated predictor, however many bills a row has" {
  (hours, size) = (floats([8, 12, 4, 11]), each(10.0, 1e6, 1e12, 1e18))
  bills = hours.map(each => 12.5 * each * size)
  model = glm.fit(:gamma, [column("floor", [4, 0, 9, 1])], bills, hours, sizes: [size; 4])
  expect model.estimates()[0].p_value > 0.5 and model.test_against_null().p_value > 0.5
}
