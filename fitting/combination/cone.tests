import random

fn points_along(cone: Cone, expected: [F64]) -> Bool {
  cone.direction() is some(found) and math.dot(found, expected).is_near(norm(expected), 1e-12)
}

test "the direction slides along a wall, and ends when it's boxed in" {
  var cone = Cone([3.0, -4.0])
  expect points_along(cone, [3.0, -4.0])
  cone.add_wall([0.0, 1.0])
  expect points_along(cone, [1.0, 0.0])
  cone.add_wall([-1.0, -1.0])
  expect cone.direction() is none
}

test "a wall is forgotten once a later one holds the direction away from it" {
  var cone = Cone([2.0, -1.0, 1.0])
  cone.add_wall([0.0, 1.0, 0.0])
  cone.add_wall([-1.0, 1.0, 0.0])
  expect cone.walls.size == 1 and points_along(cone, [0.5, 0.5, 1.0])
}

test "a direction is found even if the walls leave very little of the goal" {
  var cone = Cone([1e-6, -1e6])
  cone.add_wall([0.0, 1.0])
  expect points_along(cone, [1.0, 0.0])
}

test "the walls only push, and their forces cancel all of the goal that they stop" (seed: u32) {
  var rng = random.new(seed)
  var cone = Cone(List.filled_by(5, _ => rng.normal()))
  for _ in 0..20 {
    direction = cone.direction() else return
    normal = List.filled_by(5, _ => rng.normal())
    cone.add_wall(normal.map(each => each * -math.dot(normal, direction).sign()))
    for at, balanced in cone.balanced_forces() {
      expect balanced >= 0.0 and cone.walls[at].force.is_near(balanced, 1e-9 * (1.0 + balanced))
    }
  }
}
