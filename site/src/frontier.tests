import ./lattice { Lattice, origin }

fn births(lattice: Lattice, walks: Str, generations: Int) -> List<Int> {
  piece = Piece.of_walks(lattice, walks)
  var frontier = Frontier {}, counts = List<Int>()
  frontier.sprouts[Pose { at: origin, turn: 0 }] = none
  for _ in 0..generations {
    counts.push(frontier.sprouts.size)
    frontier.advance(piece, 0)
  }

  counts
}

// These are A139251, A160173, A160121 and A147582 in the On-Line Encyclopedia of Integer Sequences.
test "well-known pieces give their well-known sequences" {
  expect births(:square, "1 3", 17) == [1, 2, 4, 4, 4, 8, 12, 8, 4, 8, 12, 12, 16, 28, 32, 16, 4]
  expect births(:square, "0 1 3", 10) == [1, 3, 5, 9, 9, 9, 13, 25, 21, 9]
  expect births(:triangular, "0 2 4", 12) == [1, 3, 3, 9, 3, 9, 9, 21, 9, 9, 9, 21]
  expect births(:square, "01 03 21 23", 9) == [1, 4, 4, 12, 4, 12, 12, 36, 4]
}

test "two ends that meet in the same generation stop each other" {
  var frontier = Frontier {}
  frontier.sprouts[Pose { at: origin, turn: 0 }] = none
  frontier.sprouts[Pose { at: Point { x: 0, y: 2 }, turn: 0 }] = none
  frontier.advance(Piece.of_walks(:square, "1 3"), 10)
  expect frontier.sprouts.map((end, parent) => (end.at.y, parent))
    == [(-1, some(10)), (3, some(11))]
}
