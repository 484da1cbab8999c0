import ./figure { Figure }
import ./lattice { Lattice, Pose, Turn, origin }

test "a wall for toothpicks is one point thick" {
  found = points(Piece.of_walks(:square, "1 3"), Point { x: 4, y: -1 }, Point { x: 4, y: 1 })
  expect found == Set.of([Point { x: 4, y: -1 }, Point { x: 4, y: 0 }, Point { x: 4, y: 1 }])
}

type Slant = i32 where -20 <= it <= 20

test "no piece grows through a wall, at any slant" (
  lattice: Lattice,
  walks: [[Turn; 3]; 3],
  slant: Slant,
) {
  piece = Piece.of_walks(lattice, walks.map(walk => "{walk[0]}{walk[1]}{walk[2]}").join(" "))
  var figure = Figure(piece, 400)
  figure.build_wall(points(piece, Point { x: 6 - slant, y: -30 }, Point { x: 6 + slant, y: 30 }))
  figure.plant(Pose { at: origin, turn: 0 })
  for _ in 0..9 { _ = figure.grow() }
  expect figure.laid.all(laid => (laid.pose.at.x - 6) * 30 < laid.pose.at.y * slant)
}
