// Finds the nearest direction to a goal that crosses none of a set of walls, by Lawson and Hanson's
// nonnegative least squares. The walls all pass through the origin, and are added as they're met.

import math

import ../least_squares { add_multiple, norm }

// A wall that the direction is pressed against. `coordinates` are those of its normal in the first
// few vectors of the basis, and `force` is how hard it pushes back.
type Wall { coordinates: List<F64>, force: F64 }

// The basis is orthonormal, and spans the walls' normals. It has a vector for each wall.
pub type Cone { goal: List<F64>, walls: List<Wall> = [], basis: List<List<F64>> = [] }

pub fn Cone.new(take goal: List<F64>) -> Cone { Cone { goal } }

// Returns a unit vector along what the walls leave of the goal, or none if that's only rounding.
pub fn Cone.direction(self) -> List<F64>? {
  (_, rest) = @split(@goal)
  length = norm(rest)
  if length > 64.0 * F64.epsilon() * norm(@goal) { rest.map(each => each / length) } else { none }
}

// Adds a wall that the direction now crosses, so that its dot product with `normal` is no longer
// negative. Walls that the direction then moves away from are forgotten.
pub fn Cone.add_wall(edit self, normal: [F64]) {
  (coordinates, rest) = @split(normal)
  length = norm(rest)
  @walls.push(Wall { coordinates: coordinates + [length], force: 0.0 })
  @basis.push(rest.map(each => each / length))

  // The forces move toward the balanced ones. A wall can't pull, so it goes when its force is 0.
  loop {
    decreases @walls.size

    balanced = @balanced_forces()
    shares = List.filled_by(@walls.size, at => share_before_zero(@walls[at].force, balanced[at]))
    first = shares.find_min_by(share => share) else return
    share = min(shares[first], 1.0)
    for at, edit wall in @walls { wall.force += share * (balanced[at] - wall.force) }
    if shares[first] > 1.0 { return }
    @remove_wall(first)
  }
}

// How much of the way from `force` to `wanted` can be covered before the force is 0.
fn share_before_zero(force: F64, wanted: F64) -> F64 {
  if wanted < 0.0 { force / (force - wanted) } else { F64.infinity() }
}

// Returns a vector's coordinates in the basis, and the part of it that's outside the basis.
fn Cone.split(self, vector: [F64]) -> (List<F64>, List<F64>) {
  var coordinates = List.filled(@basis.size, 0.0), rest = copy vector

  // The second pass removes what rounding left in the first, which matters if little is outside.
  for _ in 0..2 {
    for at, unit in @basis {
      along = math.dot(unit, rest)
      coordinates[at] += along
      add_multiple(edit rest, -along, unit)
    }
  }

  (coordinates, rest)
}

// The forces that would cancel all of the goal that's inside the basis, if walls could pull too.
fn Cone.balanced_forces(self) -> List<F64> {
  var forces = @basis.map(unit => -math.dot(unit, @goal))
  for at, wall in reverse @walls {
    force = forces[at] / wall.coordinates[at]
    forces[at] = force
    add_multiple(edit forces[..at], -force, wall.coordinates[..at])
  }

  forces
}

// Each later wall is left with one coordinate too many, which a rotation of the basis clears.
fn Cone.remove_wall(edit self, removed: Int) {
  _ = @walls.remove(removed)
  for at in removed..@walls.size {
    (x, y) = (@walls[at].coordinates[at], @walls[at].coordinates[at + 1])
    (cosine, sine) = (x / x.hypot(y), y / x.hypot(y))
    for edit wall in @walls[at..] {
      wall.coordinates.edit_two(at, at + 1, (a, b) => rotate(edit a, edit b, cosine, sine))
    }

    @walls[at].coordinates.truncate(at + 1)
    @basis.edit_two(at, at + 1, (a, b) => {
      for k in 0..a.size { rotate(edit a[k], edit b[k], cosine, sine) }
    })
  }

  @basis.truncate(@walls.size)
}

fn rotate(edit a: F64, edit b: F64, cosine: F64, sine: F64) {
  (a, b) = (cosine * a + sine * b, cosine * b - sine * a)
}
