// Tail probabilities of the chi-square and F distributions. The squares of the normal and Student's
// t are their cases with one degree of freedom.

// The distribution that a statistic has when the effect that it measures is absent. If the
// dispersion is known, it's chi-square. If it was estimated with some degrees of freedom, the
// statistic over its own degrees is F.
pub type Reference = known_dispersion | estimated_dispersion(Int)

// The chance of a statistic at least this large.
pub fn Reference.tail(self, statistic: F64, degrees: Int) -> F64 {
  require degrees >= 1

  match self {
    :known_dispersion => chi_square_tail(statistic, F64(degrees))
    :estimated_dispersion(residual) => f_tail(statistic, F64(degrees), F64(residual))
  }
}

// The degrees of freedom needn't be whole.
pub fn chi_square_tail(statistic: F64, degrees: F64) -> F64 {
  if statistic <= 0.0 { return 1.0 }
  if statistic == F64.infinity() { return 0.0 }
  upper_gamma(degrees / 2.0, statistic / 2.0)
}

fn f_tail(statistic: F64, degrees: F64, residual: F64) -> F64 {
  if statistic <= 0.0 { return 1.0 }
  if statistic == F64.infinity() { return 0.0 }
  total = residual + statistic
  lower_beta(residual / 2.0, degrees / 2.0, residual / total, statistic / total)
}

// How many standard errors an interval needs on each side to have this level of confidence.
pub fn Reference.critical_value(self, level: F64) -> F64 {
  // Positive floats are in the same order as their bits, so halving a range of bits finds every
  // digit.
  var low: u64 = 0, high = F64.infinity().bits()
  while high - low > 1 {
    middle = low + (high - low) / 2
    if @tail(F64.from_bits(middle), 1) > 1.0 - level { low = middle } else { high = middle }
  }

  F64.from_bits(high).sqrt()
}

// A series or a continued fraction ends when a term changes it by less than this share.
const accuracy = 1e-15

// The regularized upper incomplete gamma function (DLMF 8.7.1 and 8.9.2).
fn upper_gamma(shape: F64, x: F64) -> F64 {
  scale = (shape * x.ln() - x - shape.ln_gamma()).exp()
  if x >= shape + 1.0 {
    return scale
      / continued_fraction(x + 1.0 - shape, k => (k * (shape - k), x + 2.0 * k + 1.0 - shape))
  }

  var term = 1.0 / shape, total = term, divisor = shape
  while term > accuracy * total {
    divisor += 1.0
    term *= x / divisor
    total += term
  }

  1.0 - scale * total
}

// The regularized incomplete beta function (DLMF 8.17.22). `rest` is 1 - x, which the caller can
// work out without losing digits.
fn lower_beta(a: F64, b: F64, x: F64, rest: F64) -> F64 {
  if x <= (a + 1.0) / (a + b + 2.0) {
    beta_below_peak(a, b, x, rest)
  } else {
    1.0 - beta_below_peak(b, a, rest, x)
  }
}

fn beta_below_peak(a: F64, b: F64, x: F64, rest: F64) -> F64 {
  scale = (a * x.ln() + b * rest.ln() + (a + b).ln_gamma() - a.ln_gamma() - b.ln_gamma()).exp()
  fraction = continued_fraction(1.0, k => {
    half = (k / 2.0).floor()
    factor = if k == 2.0 * half { half * (b - half) } else { -(a + half) * (a + b + half) }
    (factor * x / ((a + k - 1.0) * (a + k)), 1.0)
  })

  scale / (a * fraction)
}

// Works out first + a1 / (b1 + a2 / (b2 + …)) by Lentz's method, where `term(k)` is (ak, bk).
fn continued_fraction(first: F64, term: fn(F64) -> (F64, F64)) -> F64 {
  var value = first, upper = first, lower = 0.0, k = 1.0
  loop {
    (a, b) = term(k)
    upper = b + a / upper
    lower = 1.0 / (b + a * lower)
    value *= upper * lower
    if not ((upper * lower - 1.0).abs() > accuracy) { return value }
    k += 1.0
  }
}
