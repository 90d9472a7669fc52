// A model as text for a person to read.

part of model

// A table of the ratios with their intervals, then the deviance test, any skipped rows and any
// warning.
pub fn Model.summary(self, level: Level = 0.95) -> Text {
  percent = (100.0 * level).round_to(6)
  var rows: List<List<Text>> = [
    ["", ratio_name(@family()), "{percent}% low", "{percent}% high", "p-value"],
  ]
  for estimate in @estimates(level) {
    Interval { value, low, high } = estimate.ratio
    places = decimal_places(estimate.ratio)
    rows.push([
      estimate.name,
      ratio_text(value, places),
      ratio_text(low, places),
      ratio_text(high, places),
      p_text(estimate.p_value),
    ])
  }

  var text = unicode.format_table(rows, [:left, :right, :right, :right, :right])
  text.add(
    "Deviance {@deviance().to_fixed(2)} on {@residual_degrees().with_noun("degree", "degrees")} of freedom, "
  )
  text.add(
    "down from {@null_deviance().to_fixed(2)} (p-value {p_text(@test_against_null().p_value)})"
  )
  if not @skipped.is_empty() {
    given = @problem.outcomes.size + @skipped.size
    text.add("\nSkipped {@skipped.size} of {given} rows for missing values")
  }

  if @overdispersion() is some(warning) { text.add("\nWarning: {warning}") }
  text
}

table ratio_name(family: Family) -> Str {
  :logistic => "odds ratio"
  :poisson  => "rate ratio"
  :gamma    => "mean ratio"
}

// A predictor in a small unit has a ratio close to 1, whose effect is all in the later digits. So
// this gives three digits of the interval's reach from 1, as far as a float has them.
fn decimal_places(ratio: Interval) -> Int {
  reach = max(ratio.high - 1.0, 1.0 - ratio.low)
  (2.0 - reach.log10().floor()).to_int_clamped(4, 16)
}

fn ratio_text(ratio: F64, places: Int) -> Text {
  if 0.001 <= ratio < 1e6 or ratio == 0.0 or not ratio.is_finite() { return ratio.to_fixed(places) }
  exponent = ratio.log10().floor()
  digits = (10.0).pow(ratio.log10() - exponent).to_fixed(3)
  if digits == "10.000" { "1.000e{exponent + 1.0}" } else { "{digits}e{exponent}" }
}

fn p_text(p_value: F64) -> Text {
  if p_value < 0.0001 { "<0.0001" } else { p_value.to_fixed(4) }
}
