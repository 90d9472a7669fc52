// Finds data for which no finite coefficients fit best.
//
// A yes gains from a higher linear predictor without end, and a no or a count of 0 from a lower
// one. Any other outcome has a best value, and loses both ways. Data is separated if the
// coefficients can move in a direction in which some row gains and none loses, since they'd then
// move forever.

import ./family { Family }
import ./input { Predictor }

pub type Separation =
  // Every outcome is yes, or every one is no or 0, so it's the intercept that has no finite value.
  | same_outcomes
  // Each of these predictors separates the outcomes by itself.
  | separated_by(List<Text>)

Separation is Shown {
  fn text(self) -> Text {
    cause = match self {
      :same_outcomes => "every outcome is the same"
      :separated_by(names) => "the outcomes are separated by {quoted(names, " and also by ")}"
    }

    "no finite coefficients fit best, because {cause}"
  }
}

fn quoted(names: [Text], between: Str) -> Text { names.map(name => "'{name}'").join(between) }

fn loses_by_falling(outcome: F64) -> Bool { outcome != 0.0 }

fn loses_by_rising(family: Family, outcome: F64) -> Bool { family != :logistic or outcome == 0.0 }

// Fails if the intercept, or any one predictor, separates the outcomes. This only compares numbers,
// so rounding plays no part in it.
pub fn check_each_predictor(family: Family, predictors: [Predictor], outcomes: [F64]) {
  if not outcomes.any(outcome => loses_by_falling(outcome))
      or not outcomes.any(outcome => loses_by_rising(family, outcome)) {
    fail Separation.same_outcomes
  }

  var names = List<Text>()
  for predictor in predictors {
    if separates(family, predictor.values, outcomes) { names.push(predictor.name) }
  }

  if not names.is_empty() { fail Separation.separated_by(names) }
}

// Whether some threshold has the rows that can't fall on one side, and those that can't rise on the
// other. Rows at the threshold stay where they are, so they may be of either kind.
fn separates(family: Family, values: [F64], outcomes: [F64]) -> Bool {
  events = span(values, outcomes, outcome => loses_by_falling(outcome))
  others = span(values, outcomes, outcome => loses_by_rising(family, outcome))
  varies = values.any(value => value != values[0])
  varies and (others.high <= events.low or events.high <= others.low)
}

data Span { low: F64, high: F64 }

// The least and the greatest value, among the rows whose outcome matches.
fn span(values: [F64], outcomes: [F64], matches: pure fn(F64) -> Bool) -> Span {
  var low = F64.infinity(), high = -F64.infinity()
  for at, value in values {
    if matches(outcomes[at]) {
      if value < low { low = value }
      if value > high { high = value }
    }
  }

  Span { low, high }
}
