fn end(x: i32, y: i32, turn: lattice.Turn) -> Pose { Pose { at: Point { x, y }, turn } }

test "a toothpick sprouts to the right and to the left" {
  toothpick = Piece.of_walks(:square, "1 3")
  expect toothpick.ends == [end(0, 1, 1), end(0, -1, 3)]
  expect toothpick.points.size == 3
}

test "a fork's handle is a loose end too, and walks that overlap share a stick" {
  fork = Piece.of_walks(:triangular, "01 05")
  expect fork.sticks.size == 3
  expect fork.ends == [end(0, 0, 3), end(1, 1, 1), end(2, -1, 5)]
}

test "a capped end is loose, but doesn't sprout" {
  hook = Piece.of_walks(:square, "01", capped: [origin])
  expect hook.ends == [end(1, 1, 1)]
  expect hook.loose_ends().size == 2
}

test "a ring has no ends" { expect Piece.of_walks(:square, "0123").ends.is_empty() }

test "a stick that isn't joined to the root is left out" {
  near = Stick { from: Point { x: 1, y: 0 }, to: origin }
  far = Stick { from: Point { x: 2, y: 0 }, to: Point { x: 3, y: 0 } }
  expect Piece(:square, [far, near]).sticks == [near]
}
