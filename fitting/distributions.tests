// The expected values are from mpmath's gammainc and betainc, at 40 digits.

fn is_close(found: F64, expected: F64) -> Bool { found.is_near(expected, 1e-8 * expected) }

test "chi-square tails match the reference, far out and with many degrees" {
  (statistic, degrees, expected) = each(
    (0.001, 1, 0.97477287937),
    (3.841458820694124, 1, 0.05),
    (2.5, 7, 0.9270970650135),
    (30.0, 4, 4.894437128029e-6),
    (1400.0, 3, 2.945619361016e-303),
    (1_001_000.0, 1_000_000, 0.2396768048255),
    (999_000.0, 1_000_000, 0.7601767314599),
  )

  expect is_close(Reference.known_dispersion.tail(statistic, degrees), expected)
}

test "F tails match the reference" {
  (ratio, degrees, residual, expected) = each(
    (0.2, 1, 1, 0.7322795271988),
    (4.0, 3, 10, 0.04134768103608),
    (0.5, 12, 5, 0.8490739209071),
    (900.0, 2, 40, 5.557037997328e-34),
    (3.84, 1, 100_000, 0.05004629487088),
  )

  expect is_close(
    Reference.estimated_dispersion(residual).tail(ratio * F64(degrees), degrees),
    expected,
  )
}

test "critical values match the tables of the normal and of t" {
  expect is_close(Reference.known_dispersion.critical_value(0.95), 1.959963984540054)
  expect is_close(Reference.estimated_dispersion(1).critical_value(0.95), 12.70620473617)
  expect is_close(Reference.estimated_dispersion(15).critical_value(0.95), 2.13144954556)
  expect is_close(Reference.estimated_dispersion(4).critical_value(0.99), 4.60409487135)
}

test "a tail is a probability that falls as the statistic grows" (
  statistic: F64,
  degrees: u16,
  residual: u16,
) {
  reference = each(Reference.known_dispersion, Reference.estimated_dispersion(Int(residual) + 1))
  tail = reference.tail(statistic, Int(degrees) + 1)
  if statistic.is_nan() {
    expect tail.is_nan()
  } else {
    expect 0.0 <= reference.tail(2.0 * statistic, Int(degrees) + 1) <= tail <= 1.0
  }
}
