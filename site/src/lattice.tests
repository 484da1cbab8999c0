const ahead = Point { x: 1, y: 0 }

expect Lattice.square.rotate(Point { x: 2, y: 1 }, 1) == Point { x: -1, y: 2 }
expect Lattice.triangular.rotate(Point { x: 2, y: 1 }, 1) == Point { x: -1, y: 3 }
expect Lattice.triangular.direction(origin, Point { x: -1, y: 1 }) == 2
expect Lattice.square.direction(origin, Point { x: -1, y: 1 }) is none

test "any turn is the same as that many single turns" (lattice: Lattice, point: Point, turn: Turn) {
  var turned = point
  for _ in 0..turn { turned = lattice.rotate(turned, 1) }
  expect lattice.rotate(point, turn) == turned
}

test "a mirror reverses the direction of a turn" (lattice: Lattice, turn: Turn) {
  expect lattice.mirror(lattice.rotate(ahead, turn)) == lattice.rotate(ahead, lattice.negate(turn))
}

test "an end is carried along with its copy" {
  pose = Pose { at: Point { x: 10, y: 20 }, turn: 3 }
  end = Pose { at: Point { x: 2, y: 1 }, turn: 2 }
  expect Lattice.square.place_end(pose, end) == Pose { at: Point { x: 11, y: 18 }, turn: 1 }
}
