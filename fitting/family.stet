// The three families of distribution, and the outcomes that each can produce.

pub type Family = logistic | poisson | gamma

// Whether this many cases can have this total.
pub fn Family.allows(self, outcome: F64, size: F64) -> Bool {
  match self {
    :logistic => is_count(outcome) and outcome <= size
    :poisson => is_count(outcome)
    :gamma => outcome.is_finite() and outcome > 0.0
  }
}

pub fn is_count(value: F64) -> Bool {
  value.is_finite() and value >= 0.0 and value.floor() == value
}

// What `allows` accepts, in words for a message.
internal table allowed_outcomes(family: Family) -> Str {
  :logistic => "a whole number from 0 to its row's size (1 by default)"
  :poisson  => "a whole number, 0 or more"
  :gamma    => "a finite number above 0"
}
