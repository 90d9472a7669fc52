// Does smoking raise the rate of coronary death? This uses Doll and Hill's study of British
// doctors.

import glm { Predictor }

fn main() {
  smokes = Predictor { name: "smokes", values: [1, 1, 1, 1, 1, 0, 0, 0, 0, 0] }
  age = Predictor { name: "age", values: [40, 50, 60, 70, 80, 40, 50, 60, 70, 80] }
  deaths: List<F64> = [32, 104, 206, 186, 102, 2, 12, 28, 28, 31]
  years: List<F64> = [52407, 43248, 28612, 12663, 5317, 18790, 10673, 5710, 2585, 1462]

  // This model leaves something out, so its summary ends in a warning.
  simple = glm.fit(:poisson, [smokes, age], deaths, exposures: years)
  Console.print("{simple.summary()}\n")

  // Risk doesn't rise with age at a steady rate, and smoking matters most to the young.
  better = glm.fit(:poisson, with_curve(smokes, age), deaths, exposures: years)
  Console.print(better.summary())
  added = better.test_without(["age squared", "smokes by age"])
  Console.print("The two new predictors lower the deviance by {added.drop.to_fixed(2)}\n")

  at_fifty =
    with_curve(Predictor { ..smokes, values: [0, 1] }, Predictor { ..age, values: [50, 50] })
  for row, expected in better.predict(at_fifty, exposures: [10_000, 10_000]) {
    who = if row == 0 { "non-smokers" } else { "smokers" }
    range = "{expected.low.to_fixed(1)} to {expected.high.to_fixed(1)}"
    Console.print("Deaths a year in 10,000 {who} aged 50: {expected.value.to_fixed(1)} ({range})")
  }

  // Here everyone over 60 said yes, so there's no best odds ratio to report.
  _ = glm.fit(
    :logistic,
    [smokes, age],
    [0, 0, 0, 1, 1, 0, 0, 0, 1, 1],
  ) catch glm.Separation(cause) {
    Console.print("\nRefused: {cause}")
  }
}

fn with_curve(smokes: Predictor, age: Predictor) -> List<Predictor> {
  products = List.filled_by(age.values.size, row => smokes.values[row] * age.values[row])
  [
    smokes,
    age,
    Predictor { name: "age squared", values: age.values.map(each => each * each) },
    Predictor { name: "smokes by age", values: products },
  ]
}
