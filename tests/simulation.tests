// Draws random outcomes, and counts how often their models get the warning.

import random

import glm { Model }

// Counts the arrivals of a Poisson process up to the time `mean`.
pub fn draw_count(edit rng: random.Rng, mean: F64) -> F64 {
  var count = 0.0, time = 0.0
  loop {
    time -= (1.0 - rng.float()).ln()
    if time > mean { return count }
    count += 1.0
  }
}

// Counts the yeses by skipping the runs of noes between them.
pub fn draw_yeses(edit rng: random.Rng, size: F64, log_odds: F64) -> F64 {
  if log_odds > 0.0 { return size - draw_yeses(edit rng, size, -log_odds) }
  var yeses = 0.0, at = 0.0
  loop {
    at += (-(1.0 - rng.float()).ln() / log_odds.exp().log1p()).floor() + 1.0
    if at > size { return yeses }
    yeses += 1.0
  }
}

// This many models, which are the same ones on every run.
pub fn simulated(count: Size, draw: fn(edit random.Rng) -> Model) -> List<Model> {
  var rng = random.new(1)
  List.filled_by(count, _ => draw(edit rng))
}

pub fn count_warned(models: [Model]) -> Int {
  models.count(model => model.overdispersion() is not none)
}
