// The ways in which a call is refused, and their messages.

import ./family { Family, allowed_outcomes }

// Rows are numbered from 1, and listed in order.
pub type InputError =
  | no_rows
  | impossible_outcomes(Family, List<Int>)
  | repeated_name(Text)
  | wrong_predictor_length(Text, Length)
  | predictor_not_finite(Text, List<Int>)
  | wrong_exposure_length(Length)
  | impossible_exposures(List<Int>)
  | wrong_size_length(Length)
  | impossible_sizes(List<Int>)
  | redundant_predictor(Text)
  | too_few_rows(Int)
  | missing_predictor(Text)
  | unknown_predictor(Text)

pub data Length { expected: Int, found: Int }

// The same failure, with its row 1 called `numbers[0]`, and so on.
pub fn renumbered(error: InputError, numbers: [Int]) -> InputError {
  match error {
    :impossible_outcomes(family, rows) => :impossible_outcomes(family, renumber(rows, numbers))
    :predictor_not_finite(name, rows) => :predictor_not_finite(name, renumber(rows, numbers))
    :impossible_exposures(rows) => :impossible_exposures(renumber(rows, numbers))
    :impossible_sizes(rows) => :impossible_sizes(renumber(rows, numbers))
    :no_rows | :too_few_rows(_) => error
    :wrong_predictor_length(_, _) | :wrong_exposure_length(_) | :wrong_size_length(_) => error
    :repeated_name(_) | :redundant_predictor(_) => error
    :missing_predictor(_) | :unknown_predictor(_) => error
  }
}

fn renumber(rows: [Int], numbers: [Int]) -> List<Int> { rows.map(row => numbers[row - 1]) }

InputError is Shown {
  fn text(self) -> Text {
    match self {
      :no_rows => "there are no rows to fit"
      :impossible_outcomes(family, rows) =>
        "a {family.name} outcome must be {allowed_outcomes(family)}, but isn't in {row_list(rows)}"
      :repeated_name(name) => "the predictor '{name}' is given more than once"
      :wrong_predictor_length(name, length) => "the predictor '{name}' has {length_text(length)}"
      :predictor_not_finite(name, rows) =>
        "the predictor '{name}' isn't a finite number in {row_list(rows)}"
      :wrong_exposure_length(length) => "the exposures have {length_text(length)}"
      :impossible_exposures(rows) =>
        "an exposure must be a finite number above 0, but isn't in {row_list(rows)}"
      :wrong_size_length(length) => "the sizes have {length_text(length)}"
      :impossible_sizes(rows) =>
        "a size must be a whole number, 1 or more, but isn't in {row_list(rows)}"
      :redundant_predictor(name) =>
        "the predictor '{name}' is constant, or a combination of the predictors before it"
      :too_few_rows(needed) => "this model needs at least {needed} rows"
      :missing_predictor(name) => "the model needs values for the predictor '{name}'"
      :unknown_predictor(name) => "the model has no predictor named '{name}'"
    }
  }
}

// This only shortens a message. The failure itself holds every row.
const rows_in_message = 10

fn row_list(rows: [Int]) -> Text {
  noun = if rows.size == 1 { "row" } else { "rows" }
  numbers = rows.first_items(rows_in_message).map(row => "{row}").join(", ")
  if rows.size <= rows_in_message { return "{noun} {numbers}" }
  "{noun} {numbers} and {rows.size - rows_in_message} more"
}

fn length_text(length: Length) -> Text {
  "{length.found.with_noun("value", "values")} for {length.expected.with_noun("row", "rows")}"
}
