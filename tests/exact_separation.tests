// Compares the cause that `fit` names with an exact search in whole numbers, which shares nothing
// with the package.

import random

import glm { Family, Separation }

import ./samples { Sample, column, floats, on_any_scales }

// Small whole numbers, so that ties are common.
data Grid {
  family: Family,
  columns: List<List<Int>>,
  outcomes: List<Int>,
  sizes: List<Int>? = none,
}

fn random_grid(edit rng: random.Rng, family: Family) -> Grid {
  extra_rows = rng.below(6)
  var columns = List<List<Int>>()
  for at in 0..3 {
    // The first four rows keep the columns independent.
    corners = List.filled_by(4, row => if row == at { 3 } else { 1 })
    columns.push(corners + List.filled_by(extra_rows, _ => rng.below(5)))
  }

  outcomes = List.filled_by(4 + extra_rows, _ => {
    if family == :logistic { rng.below(2) } else { max(rng.below(7) - 3, 0) }
  })

  Grid { family, columns, outcomes }
}

fn without(values: [Int], at: Int) -> List<Int> { values[..at] + values[at + 1..] }

// The vector whose dot product with any row is the determinant of that row above these.
fn normal_to(rows: [List<Int>]) -> List<Int> {
  List.filled_by(rows.size + 1, at => {
    if rows.is_empty() { return 1 }
    minor = rows.map(row => without(row, at))
    (if at % 2 == 0 { 1 } else { -1 }) * dot(minor[0], normal_to(minor[1..]))
  })
}

fn dot(a: [Int], b: [Int]) -> Int { List.filled_by(a.size, at => a[at] * b[at]).sum() }

// Whether moving each row's linear predictor by this much helps some row, and harms none.
fn Grid.only_gains(self, moves: [Int]) -> Bool {
  for row, moved in moves {
    if moved < 0 and @outcomes[row] > 0 { return false }
    if moved > 0 and (@outcomes[row] < (@sizes?.get(row) else 1) or @family == :poisson) {
      return false
    }
  }

  moves.any(moved => moved != 0)
}

// If any plane separates the rows, then one does that passes through a row for each chosen column.
fn Grid.is_separated_by(self, chosen: [Int]) -> Bool {
  rows = List.filled_by(@outcomes.size, row => [1] + chosen.map(at => @columns[at][row]))
  for subset in 0..1 << rows.size {
    if subset.count_ones() != chosen.size { continue }
    through = List.filled_by(rows.size, row => row).filter(row => ((subset >> row) & 1) == 1)
    normal = normal_to(through.map(row => rows[row]))
    moves = rows.map(row => dot(row, normal))
    if @only_gains(moves) or @only_gains(moves.map(moved => -moved)) { return true }
  }

  false
}

// Every answer that would be right. There are none if the rows aren't separated.
fn Grid.causes(self) -> List<Separation> {
  if @is_separated_by([]) { return [:same_outcomes] }
  alone = [0, 1, 2].filter(at => @is_separated_by([at]))
  if not alone.is_empty() { return [:separated_by(names(alone))] }

  pairs = [[0, 1], [0, 2], [1, 2]].filter(pair => @is_separated_by(pair))
  if not pairs.is_empty() {
    return pairs.map(pair => :separated_by_combination(names(pair)))
  }

  if @is_separated_by([0, 1, 2]) { [:separated_by_combination(names([0, 1, 2]))] } else { [] }
}

fn names(chosen: [Int]) -> List<Text> { chosen.map(at => "x{at}") }

fn Grid.sample(self) -> Sample {
  Sample {
    family: @family,
    predictors: List.filled_by(3, at => column("x{at}", @columns[at])),
    outcomes: floats(@outcomes),
    sizes: @sizes.map(sizes => floats(sizes)),
  }
}

// The sample has to fail with one of the causes, or get a model if there are none.
fn expect_one_of(causes: [Separation], sample: Sample) {
  if causes.is_empty() {
    expect sample.fit() succeeds
  } else {
    expect sample.fit() fails Separation(cause) and causes.has(cause)
  }
}

test "the names are enough to separate the outcomes, and none can be left out" (seed: u32) {
  family = each(Family.logistic, Family.poisson)
  var rng = random.new(seed)
  for _ in 0..5 {
    grid = random_grid(edit rng, family)
    expect_one_of(grid.causes(), grid.sample())
  }
}

// Gives each row of a logistic grid a size, and new yeses. Most rows have all or none.
fn Grid.make_table(edit self, edit rng: random.Rng, most_cases: Int) {
  sizes = @outcomes.map(_ => 1 + rng.below(most_cases))
  @outcomes = sizes.map(size => [0, size, rng.below(size + 1)][rng.below(3)])
  @sizes = sizes
}

test "a table's names are those that its cases need, whatever its sizes" (seed: u32) {
  var rng = random.new(seed)
  most_cases = each(4, 1000)
  for _ in 0..5 {
    var grid = random_grid(edit rng, :logistic)
    grid.make_table(edit rng, most_cases)
    expect_one_of(grid.causes(), grid.sample())
  }
}

test "the names are those of the whole numbers, wherever the scales have their zeros" (seed: u32) {
  var rng = random.new(seed)
  (family, digits) = (each(Family.logistic, Family.poisson), each(4, 8, 11))
  for _ in 0..3 {
    var grid = random_grid(edit rng, family)
    if family == :logistic { grid.make_table(edit rng, 1 + rng.below(3)) }
    predictors = on_any_scales(edit rng, grid.columns, digits)
    expect_one_of(grid.causes(), Sample { ..grid.sample(), predictors })
  }
}

// Adds a row in which one predictor has the kind of value that's often used for "unknown".
fn Grid.add_outlier(edit self, edit rng: random.Rng) {
  far = rng.below(3)
  for at, edit values in @columns {
    values.push(if at == far { 99_999_999 } else { rng.below(5) })
  }

  @outcomes.push(rng.below(2))
}

// An outlier can leave the other rows very nearly separated, so a fit may not converge.
type Verdict = fitted | separated(Separation) | not_converged

fn Grid.verdict(self) -> Verdict {
  _ = @sample().fit() catch e {
    return match e {
      Separation(cause) => :separated(cause)
      glm.NotConverged(_) => :not_converged
      glm.InputError(error) => panic("{error}")
    }
  }

  :fitted
}

fn expect_no_wrong_verdict(grid: Grid) {
  if grid.is_separated_by([0, 1, 2]) {
    expect grid.verdict() is not :fitted
  } else {
    expect grid.verdict() is not :separated(_)
  }
}

test "beside an outlier, separated data gets no model, and other data isn't called separated" (
  seed: u32,
) {
  var rng = random.new(seed)
  var grid = random_grid(edit rng, each(Family.logistic, Family.poisson))
  grid.add_outlier(edit rng)
  expect_no_wrong_verdict(grid)
}

test "beside an outlier, a table of huge rows is judged as its cases are" (seed: u32) {
  var rng = random.new(seed)
  var grid = random_grid(edit rng, :logistic)
  grid.add_outlier(edit rng)
  grid.make_table(edit rng, each(4, 1_000_000_000_000))
  expect_no_wrong_verdict(grid)
}

test "beside an outlier, the right combination is named at least 98 times in 100" {
  var rng = random.new(1), tried = 0, named = 0
  while tried < 100 {
    var grid = random_grid(edit rng, if tried % 2 == 0 { :logistic } else { :poisson })
    grid.add_outlier(edit rng)
    causes = grid.causes()
    if causes is not [:separated_by_combination(_), ..] { continue }
    tried += 1
    if grid.verdict() is :separated(cause) and causes.has(cause) { named += 1 }
  }

  // Rounding hides a tie from the search about once in 500, as README.md says.
  expect named >= 98
}
