// Finds data for which no finite coefficients fit best.
//
// A yes gains from a higher linear predictor without end, and a no or a count of 0 from a lower
// one. Any other outcome has a best value, and loses both ways. Data is separated if the
// coefficients can move in a direction in which some row gains and none loses, since they'd then
// move forever. A row of several cases loses if any of them does, so one with some yeses and some
// noes loses both ways.

import ./family { Family }
import ./input {
  Predictor, are_sizes_of, are_valid_outcomes, are_valid_sizes, are_well_formed, size_of,
}

pub type Separation =
  // Every outcome is yes, or every one is no or 0, so it's the intercept that has no finite value.
  | same_outcomes
  // Each of these predictors separates the outcomes by itself.
  | separated_by(List<Text>)
  // These predictors separate the outcomes together, and wouldn't if any one were left out.
  | separated_by_combination(List<Text>)

Separation is Shown {
  fn text(self) -> Text {
    cause = match self {
      :same_outcomes => "every outcome is the same"
      :separated_by(names) => "the outcomes are separated by {quoted(names, " and also by ")}"
      :separated_by_combination(names) =>
        "the outcomes are separated by a combination of {quoted(names, " and ")}"
    }

    "no finite coefficients fit best, because {cause}"
  }
}

fn quoted(names: [Text], between: Str) -> Text { names.map(name => "'{name}'").join(between) }

// What it means for a predictor that isn't constant to separate the outcomes. For yes and no, no
// case with one answer has a higher value than any case with the other. For counts, every count
// above 0 is at its lowest value, or every one is at its highest.
pub spec fn splits(family: Family, values: [F64], outcomes: [F64], sizes: [F64]?) -> Bool {
  values.size == outcomes.size and (any value in values { value != values[0] }) and match family {
    :logistic => is_never_above(values, outcomes, sizes, :no, :yes)
      or is_never_above(values, outcomes, sizes, :yes, :no)
    :poisson => has_events_at_one_end(values, outcomes)
    :gamma => false
  }
}

pub type Answer = yes | no

// Whether any of the row's cases gave this answer.
pub spec fn has_answer(outcomes: [F64], sizes: [F64]?, at: Int, answer: Answer) -> Bool {
  yeses = outcomes.get(at) else return false
  if answer == :yes { yeses > 0.0 } else { yeses < size_of(sizes, at) }
}

pub spec fn is_never_above(
  values: [F64],
  outcomes: [F64],
  sizes: [F64]?,
  lower: Answer,
  upper: Answer,
) -> Bool {
  values.size == outcomes.size and every i in 0..values.size {
    every j in 0..values.size {
      if has_answer(outcomes, sizes, i, lower) and has_answer(outcomes, sizes, j, upper) {
        values[i] <= values[j]
      }
    }
  }
}

pub spec fn has_events_at_one_end(values: [F64], counts: [F64]) -> Bool {
  values.size == counts.size
    and ((every i in 0..values.size {
      if counts[i] > 0.0 {
        every value in values { values[i] <= value }
      }
    })
      or (every i in 0..values.size {
        if counts[i] > 0.0 {
          every value in values { values[i] >= value }
        }
      }))
}

// Whether every answer is yes, every one is no, or every count is 0.
pub spec fn is_one_sided(family: Family, outcomes: [F64], sizes: [F64]?) -> Bool {
  all_zero = every outcome in outcomes { outcome == 0.0 }
  match family {
    :logistic => all_zero or every at, outcome in outcomes { outcome == size_of(sizes, at) }
    :poisson => all_zero
    :gamma => false
  }
}

// Whether `names` has the name of every predictor that separates the outcomes, and no other.
pub spec fn lists_splitters(
  names: [Text],
  family: Family,
  predictors: [Predictor],
  outcomes: [F64],
  sizes: [F64]?,
) -> Bool {
  (every predictor in predictors {
    if splits(family, predictor.values, outcomes, sizes) { names.has(predictor.name) }
  })
    and every name in names {
      any predictor in predictors {
        predictor.name == name and splits(family, predictor.values, outcomes, sizes)
      }
    }
}

// Filling in the default sizes changes no separation.
pub proof fn same_with_row_sizes(
  family: Family,
  predictors: [Predictor],
  outcomes: [F64],
  sizes: [F64]?,
  row_sizes: [F64],
) {
  require are_sizes_of(row_sizes, sizes, outcomes.size)

  claim is_one_sided(family, outcomes, row_sizes) == is_one_sided(family, outcomes, sizes)
  claim every predictor in predictors {
    splits(family, predictor.values, outcomes, row_sizes)
      == splits(family, predictor.values, outcomes, sizes)
  }
}

pub fn loses_by_falling(outcome: F64) -> Bool { outcome != 0.0 }

pub fn loses_by_rising(family: Family, outcome: F64, size: F64) -> Bool {
  family != :logistic or outcome < size
}

// Fails if the intercept, or any one predictor, separates the outcomes. This only compares numbers,
// so rounding plays no part in it.
pub fn check_each_predictor(
  family: Family,
  predictors: [Predictor],
  outcomes: [F64],
  sizes: [F64],
) {
  proved require are_valid_outcomes(family, outcomes, sizes),
    are_valid_sizes(sizes, outcomes.size),
    are_well_formed(predictors, outcomes.size)

  claim (fails Separation.same_outcomes) == is_one_sided(family, outcomes, sizes)
  claim (fails Separation.separated_by(_))
    == (not is_one_sided(family, outcomes, sizes)
      and any predictor in predictors { splits(family, predictor.values, outcomes, sizes) })
  claim if fails Separation.separated_by(names) {
    lists_splitters(names, family, predictors, outcomes, sizes)
  }

  if not outcomes.any(outcome => loses_by_falling(outcome))
      or not rising_losers(family, outcomes, sizes).any(loses => loses) {
    fail Separation.same_outcomes
  }

  var names = List<Text>()
  for predictor in predictors {
    if separates(family, predictor.values, outcomes, sizes) { names.push(predictor.name) }
  }

  if not names.is_empty() { fail Separation.separated_by(names) }
}

// Whether some threshold has the rows that can't fall on one side, and those that can't rise on the
// other. Rows at the threshold stay where they are, so they may be of either kind.
fn separates(family: Family, values: [F64], outcomes: [F64], sizes: [F64]) -> Bool {
  claim if are_valid_outcomes(family, outcomes, sizes)
      and are_valid_sizes(sizes, outcomes.size)
      and not is_one_sided(family, outcomes, sizes)
      and values.size == outcomes.size
      and (every value in values { value.is_finite() }) {
    result == splits(family, values, outcomes, sizes)
  }

  events = span(values, outcomes.map(outcome => loses_by_falling(outcome)))
  others = span(values, rising_losers(family, outcomes, sizes))
  varies = values.any(value => value != values[0])
  varies and (others.high <= events.low or events.high <= others.low)
}

fn rising_losers(family: Family, outcomes: [F64], sizes: [F64]) -> List<Bool> {
  List.filled_by(outcomes.size, at => loses_by_rising(family, outcomes[at], sizes[at]))
}

data Span { low: F64, high: F64 }

// The least and the greatest value in the chosen rows.
fn span(values: [F64], chosen: [Bool]) -> Span {
  require values.size == chosen.size

  claim every at, value in values {
    if chosen[at] and value.is_finite() { result.low <= value <= result.high }
  }

  claim result.low == F64.infinity()
    or any at, value in values { chosen[at] and value == result.low }
  claim result.high == -F64.infinity()
    or any at, value in values { chosen[at] and value == result.high }

  var low = F64.infinity(), high = -F64.infinity()
  for at, value in values {
    if chosen[at] and value < low { low = value }
    if chosen[at] and value > high { high = value }
  }

  Span { low, high }
}
