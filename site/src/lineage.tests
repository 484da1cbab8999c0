import shading { vec2 }
import ./experiment { Seed }
import ./lattice { Point, origin }
import ./piece { Piece }
import ./wall { Segment }

// The toothpick at the origin has a wall by one end, and its rival is in the open.
fn rivals() -> Experiment {
  seeds: List<Seed> = [
    Seed { pose: Pose { at: origin, turn: 0 }, family: 4 },
    Seed { pose: Pose { at: Point { x: 0, y: 30 }, turn: 0 }, family: 1 },
  ]
  walls = [Point { x: 1, y: 1 }, Point { x: -1, y: 1 }].map(at => Segment { from: at, to: at })
  Experiment(Plan { piece: Piece.of_walks(:square, "1 3"), seeds, walls, supply: 100 }, 3)
}

test "each piece is in the family of its seed" {
  var lineage = Lineage()
  lineage.catch_up(rivals())
  lineage.catch_up(rivals())
  expect lineage.families == [4, 1, 4, 4, 1, 1, 4, 4, 1, 1, 1, 1]
  expect lineage.populations.get(4) == 5 and lineage.populations.get(1) == 7
  expect lineage.bounds == Bounds { low: vec2(-1, -1), high: vec2(31, 1) }
}

test "a branch counts all that has grown from it, and is negative once it has stopped" {
  expect branch_sizes(rivals().figure)[..7] == [5, 7, -1, 3, 3, 3, 1]
}
