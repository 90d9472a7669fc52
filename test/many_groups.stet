// With a predictor for each group but the first, it takes all of them together to separate a first
// group that has no events. Naming them shouldn't take much longer than a fit.

import random

import glm { Family, Predictor }

import ../tests/indicators { indicators }

const row_count = 2400

// Fits the outcomes, and then the same ones with no events in the empty rows. Returns the names.
fn refusal(
  family: Family,
  predictors: [Predictor],
  outcomes: [F64],
  is_empty: [Bool],
) -> List<Text> {
  start = Clock.monotonic()
  _ = glm.fit(family, predictors, outcomes)
  fitted = Clock.monotonic()

  emptied = List.filled_by(row_count, row => if is_empty[row] { 0.0 } else { outcomes[row] })
  _ = glm.fit(family, predictors, emptied) catch glm.Separation.separated_by_combination(names) {
    (fitting, naming) = (fitted - start, Clock.monotonic() - fitted)
    Console.print("{family}: {fitting} to fit, and {naming} to refuse")
    if naming > fitting * 15 { panic("the refusal was slow") }
    return names
  }

  panic("separated outcomes got a model")
}

fn names_of(predictors: [Predictor]) -> List<Text> { predictors.map(predictor => predictor.name) }

fn main() {
  var rng = random.new(1)
  towns = List.filled_by(row_count, row => row % 200)
  trades = List.filled_by(row_count, _ => rng.below(120))
  outcomes = List.filled_by(row_count, row => F64(row / 200 % 2))
  (by_town, by_trade) = (indicators(towns, "town"), indicators(trades, "trade"))
  unrelated = List.filled_by(10, at => Predictor {
    name: "x{at}",
    values: List.filled_by(row_count, _ => rng.normal()),
  })

  (with_unrelated, both) = (unrelated + by_town, by_town + by_trade)
  first_town = towns.map(town => town == 0)
  first_of_either = List.filled_by(row_count, row => towns[row] == 0 or trades[row] == 0)
  (town_names, trade_names) = (names_of(by_town), names_of(by_trade))
  for family in [Family.logistic, Family.poisson] {
    if refusal(family, by_town, outcomes, first_town) != town_names
        or refusal(family, with_unrelated, outcomes, first_town) != town_names {
      panic("the towns weren't named")
    }

    // Either set of groups is a whole cause here.
    names = refusal(family, both, outcomes, first_of_either)
    if names != town_names and names != trade_names { panic("neither set was named") }
  }
}
