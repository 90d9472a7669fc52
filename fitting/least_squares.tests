import random

// One entry of X'WX, added up in the plainest way.
fn cross_product(a: [F64], b: [F64], weights: [F64]) -> F64 {
  var total = 0.0
  for at, weight in weights { total += a[at] * weight * b[at] }
  total
}

test "a solution meets the normal equations, on either side of a block's end" (seed: u16) {
  row_count = each(9, block_rows - 1, block_rows, block_rows + 1, 2 * block_rows + 3)
  var rng = random.new(seed)
  columns = List.filled_by(3, _ => List.filled_by(row_count, _ => rng.normal()))
  weights = List.filled_by(row_count, at => if at % 5 == 0 { 0.0 } else { 0.1 + rng.float() })
  target = [1.0, -2.0, 0.5]

  triangle = Triangle(columns, weights)
  answer = triangle.solve(target)
  for at, column in columns {
    products = columns.map(other => cross_product(column, other, weights))
    expect math.dot(products, answer).is_near(target[at], 1e-10)
  }

  expect triangle.spread(target).is_near(math.dot(target, answer).sqrt(), 1e-10)
}

test "the first column that repeats earlier ones is found" {
  columns: List<Column> = [[1.0, 1.0, 1.0, 1.0], [1.0, 2.0, 3.0, 5.0]]
  weights = [1.0; 4]
  expect Triangle(columns, weights).first_dependent(1e-8) is none
  expect Triangle(columns + [[0.3, 0.4, 0.5, 0.7]], weights).first_dependent(1e-8) == 2
  expect Triangle(columns + [[0.3, 0.4, 0.5, 0.70001]], weights).first_dependent(1e-8) is none
  expect Triangle([columns[0], [0.0; 4], columns[0]], weights).first_dependent(1e-8) == 1
}
