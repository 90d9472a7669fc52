fn points_along(cone: Cone, expected: [F64]) -> Bool {
  cone.direction() is some(found) and math.dot(found, expected).is_near(norm(expected), 1e-12)
}

test "the direction slides along a wall, and ends when it's boxed in" {
  var cone = Cone([3.0, -4.0])
  expect points_along(cone, [3.0, -4.0])
  cone.add_wall([0.0, 1.0])
  expect points_along(cone, [1.0, 0.0])
  cone.add_wall([-1.0, -1.0])
  expect cone.direction() is none
}

test "a wall is forgotten once a later one holds the direction away from it" {
  var cone = Cone([2.0, -1.0, 1.0])
  cone.add_wall([0.0, 1.0, 0.0])
  cone.add_wall([-1.0, 1.0, 0.0])
  expect cone.walls.size == 1 and points_along(cone, [0.5, 0.5, 1.0])
}
