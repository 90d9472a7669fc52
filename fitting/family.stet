// The three families of distribution, and the outcomes that each can produce.

pub type Family = logistic | poisson | gamma

pub fn Family.allows(self, outcome: F64) -> Bool {
  match self {
    :logistic => outcome == 0.0 or outcome == 1.0
    :poisson => outcome.is_finite() and outcome >= 0.0 and outcome.floor() == outcome
    :gamma => outcome.is_finite() and outcome > 0.0
  }
}

// What `allows` accepts, in words for a message.
internal table allowed_outcomes(family: Family) -> Str {
  :logistic => "0 or 1"
  :poisson  => "a whole number, 0 or more"
  :gamma    => "a finite number above 0"
}
