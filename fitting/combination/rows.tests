// The search seldom proposes a wrong direction, so whole fits hardly test the check of its answer.
test "a direction is accepted if it overlaps by under 1 part in 10^10, and some row gains" {
  unit = each(1.0, 1e-9)
  pulls: List<F64> = [-1.0, 1.0, 1.0]
  (overlap, gap, expected) = each((1e-11, 1.0, true), (1e-9, 1.0, false), (0.0, 1e-11, false))
  columns: List<Column> = [[1.0, 1.0, 1.0], [1.0 + overlap, 1.0, 1.0 + gap]]
  expect Rows { columns, pulls }.are_separated_by([-unit, unit]) == expected
}
