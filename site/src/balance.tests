import ./figure { Figure }
import ./lattice { Pose, Turn }

fn grown(piece: Piece, seeds: [Pose], generations: Int, walls: [Point] = []) -> Balance {
  var figure = Figure(piece, 3000), balance = Balance()
  figure.build_wall(Set.of(walls))
  for seed in seeds { figure.plant(seed) }
  for _ in 0..generations {
    if figure.grow() { balance.observe(figure) }
  }

  balance
}

fn seed(x: i32, y: i32, turn: Turn) -> Pose { Pose { at: Point { x, y }, turn } }

test "each figure is found to have its own symmetries" {
  alone = [seed(5, -3, 1)]
  expect grown(Piece.of_walks(:square, "1 3"), alone, 12).describe() == "2-fold, 2 mirrors"
  expect grown(Piece.of_walks(:square, "0 1 3"), alone, 12).describe() == "1 mirror"
  expect grown(Piece.of_walks(:square, "10 32"), alone, 12).describe() == "2-fold"
  expect grown(Piece.of_walks(:square, "10 3"), alone, 12).describe() == "None"
}

test "a fork's center is where its arms meet, and not its root" {
  balance = grown(Piece.of_walks(:triangular, "01 05"), [seed(0, 0, 0)], 12)
  expect balance.describe() == "3-fold, 3 mirrors" and balance.center == (1.0, 0.0)
}

test "a wall breaks the symmetry in the generation that it holds back" {
  // The fourth generation has ends at (2, 2) and its three images.
  walls = [Point { x: 2, y: 2 }, Point { x: 2, y: -2 }]
  balance = grown(Piece.of_walks(:square, "1 3"), [seed(0, 0, 0)], 12, walls)
  expect balance.kept == [Symmetry { is_mirror: true, turn: 0 }]
  expect balance.lost.map(loss => loss.generation) == [5, 5]
}

// The proofs say that no false symmetry is named. This says that the true ones are.
test "a ring of seeds keeps its symmetry, whatever the piece" (
  lattice: Lattice,
  walks: [[Turn; 2]; 3],
  x: i8,
  y: i8,
  is_mirrored: Bool,
) {
  var words = walks.map(walk => "{walk[0]}{walk[1]}")
  if is_mirrored {
    words += walks.map(walk => "{lattice.negate(walk[0])}{lattice.negate(walk[1])}")
  }

  first = seed(x % 9, if is_mirrored { 0 } else { y % 9 }, 0)
  ring = List.filled_by(
    lattice.ways,
    turn => Symmetry { is_mirror: false, turn }.of_pose(lattice, first),
  )
  balance = grown(Piece.of_walks(lattice, words.join(" ")), ring, 6)
  expect balance.kept.count(one => not one.is_mirror) == lattice.ways - 1
  if is_mirrored {
    expect balance.kept.count(one => one.is_mirror) == lattice.ways
  }
}

// An L looks like its own mirror image, but it's held by one end, so its copies don't.
test "a likeness that leaves out the root or the marked ends isn't called a symmetry" {
  alone = [seed(0, 0, 0)]
  expect grown(Piece.of_walks(:square, "01"), alone, 1).describe() == "None"
  one_ended = Piece.of_walks(:square, "1 3", capped: [Point { x: 0, y: 1 }])
  expect grown(one_ended, alone, 1).describe() == "None"
}

// Its copies are turned and not flipped, so both of them have their second stick to the right.
test "an L that's its own image in the diagonal loses that mirror, which is never named" {
  ell = Piece.of_walks(:square, "0 1")
  diagonal = Symmetry { is_mirror: true, turn: 1 }
  var figure = Figure(ell, 100)
  figure.plant(seed(0, 0, 0))
  expect figure.grow() and fits(:square, diagonal, sticks_of(ell, figure.laid))
  expect figure.grow() and not fits(:square, diagonal, sticks_of(ell, figure.laid))

  balance = grown(ell, [seed(0, 0, 0)], 2)
  expect grown(ell, [seed(0, 0, 0)], 1).describe() == "None" and balance.lost.is_empty()
}

test "with no rival or wall to upset it, a figure never loses a symmetry" (
  lattice: Lattice,
  walks: [[Turn; 2]; 2],
  turn: Turn,
) {
  piece = Piece.of_walks(lattice, walks.map(walk => "{walk[0]}{walk[1]}").join(" "))
  expect grown(piece, [seed(3, -1, turn % lattice.ways)], 7).lost.is_empty()
}
