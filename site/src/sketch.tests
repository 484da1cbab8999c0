import shading { vec2 }
import ./lattice { origin }

const ahead = Point { x: 1, y: 0 }

test "an empty piece can be begun in each direction" {
  expect slots(Piece(:square, [])).size == 4 and slots(Piece(:triangular, [])).size == 6
}

test "taking away a stick takes all that hung from it" {
  fork = Piece.of_walks(:square, "01 03 2")
  expect toggle_stick(fork, Stick { from: ahead, to: origin }) == Piece.of_walks(:square, "2")
}

test "an end stays capped while another stick is drawn" {
  capped = toggle_end(Piece.of_walks(:square, "1 3"), Point { x: 0, y: 1 })
  tee = toggle_stick(capped, Stick { from: origin, to: ahead })
  expect tee.ends.map(end => end.at) == [Point { x: 0, y: -1 }, ahead]
  expect toggle_end(tee, Point { x: 0, y: 1 }).ends.size == 3
}

test "a click means the stick that it's on, if that could be joined to the piece" {
  toothpick = Piece.of_walks(:square, "1 3")
  expect slot_at(toothpick, vec2(0.1, -0.6)) == Stick { from: origin, to: ahead }
  expect slot_at(toothpick, vec2(2, -2.5)) is none
}
