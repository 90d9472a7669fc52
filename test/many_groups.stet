// With a predictor for each group but the first, it takes all of them together to separate a first
// group that has no events. Naming them shouldn't take much longer than a fit.

import glm { Family, Predictor }

const row_count = 6000

// A column for each group but the first.
fn indicators(prefix: Str, group_count: Size, groups: [Int]) -> List<Predictor> {
  List.filled_by(group_count - 1, at => Predictor {
    name: "{prefix} {at + 1}",
    values: groups.map(group => if group == at + 1 { 1.0 } else { 0.0 }),
  })
}

// Fits the outcomes, and then the same ones with no events in the empty rows. Returns the names.
fn refusal(
  family: Family,
  predictors: [Predictor],
  outcomes: [F64],
  is_empty: [Bool],
) -> List<Text> {
  start = Clock.monotonic()
  _ = glm.fit(family, predictors, outcomes)
  fitted = Clock.monotonic()

  emptied = List.filled_by(row_count, row => if is_empty[row] { 0.0 } else { outcomes[row] })
  _ = glm.fit(family, predictors, emptied) catch glm.Separation.separated_by_combination(names) {
    (fitting, naming) = (fitted - start, Clock.monotonic() - fitted)
    Console.print("{family}: {fitting} to fit, and {naming} to refuse")
    if naming > fitting * 15 { panic("the refusal was slow") }
    return names
  }

  panic("separated outcomes got a model")
}

fn names_of(predictors: [Predictor]) -> List<Text> { predictors.map(predictor => predictor.name) }

fn main() {
  towns = List.filled_by(row_count, row => row % 200)
  outcomes = List.filled_by(row_count, row => F64(row / 200 % 2))
  predictors = indicators("town", 200, towns)
  names = refusal(:poisson, predictors, outcomes, towns.map(town => town == 0))
  if names != names_of(predictors) { panic("the names are wrong") }
}
