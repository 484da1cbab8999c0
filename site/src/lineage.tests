import shading { vec2 }
import ./lattice { Point, Pose, origin }
import ./piece { Piece }

// A toothpick at the origin has a wall by one end, and its rival is in the open.
fn rivals() -> Figure {
  var figure = Figure(Piece.of_walks(:square, "1 3"), 100)
  figure.build_wall(Set.of([Point { x: 1, y: 1 }, Point { x: -1, y: 1 }]))
  figure.plant(Pose { at: origin, turn: 0 })
  figure.plant(Pose { at: Point { x: 0, y: 30 }, turn: 0 })
  for _ in 0..3 { _ = figure.grow() }
  figure
}

test "each piece belongs to the family of its seed" {
  var lineage = Lineage()
  lineage.catch_up(rivals())
  lineage.catch_up(rivals())
  expect lineage.families == [0, 1, 0, 0, 1, 1, 0, 0, 1, 1, 1, 1]
  expect lineage.populations == [5, 7]
  expect lineage.bounds == Bounds { low: vec2(-1, -1), high: vec2(31, 1) }
}

test "a branch counts all that has grown from it, and is negative once it has stopped" {
  expect branch_sizes(rivals())[..7] == [5, 7, -1, 3, 3, 3, 1]
}
