expect position(:square, Point { x: 2, y: 1 }) == vec2(1, -2)

test "a place near a point is taken for that point" (lattice: Lattice, x: i8, y: i8, angle: u8) {
  point = Point { x, y }
  expect nearest_point(lattice, position(lattice, point) + shading.direction(F32(angle)) * 0.48)
    == point
}

test "turning on the table agrees with turning on the lattice" (
  lattice: Lattice,
  x: i8,
  y: i8,
  turn: Turn,
) {
  point = Point { x, y }
  on_table = position(lattice, point).rotate(rotation(lattice, turn))
  expect (on_table - position(lattice, lattice.rotate(point, turn))).length() < 0.001
}
