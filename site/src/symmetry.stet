// The ways to turn or mirror the whole table, and the proofs that growth keeps them.
//
// Three things can have a symmetry:
// - `looks_symmetric` is about the sticks, as they're seen. It's what the page's "Symmetry" names.
//   It needn't last, since sticks don't show which ends will sprout.
// - `is_balanced` is about the points that pieces touch and the free ends, and leaves out the
//   walls. By `growth_keeps_balance`, it lasts until a piece touches a wall, and till then each new
//   generation `looks_symmetric`. That's how Experiment proves when a named symmetry can be lost.
// - `is_symmetric` is about all that growth depends on, which takes in the walls and the waiting
//   seeds. By `growth_keeps_symmetry`, it lasts even where pieces touch walls.
//
// A mirror also asks something of the piece, as the part on two-sided pieces says.
import ./figure { Figure, Laid, has_grown, has_walled, is_covered, sprouts_are_ends }
import ./frontier { Frontier, covers, follows, has_end, is_free_end, will_be_touched, will_sprout }
import ./lattice { Lattice, Point, Pose, Turn, origin }
import ./piece { Piece, Stick }

part proofs/symmetry

// It mirrors in the x axis or not, then turns about the origin, and then shifts.
pub data Symmetry { is_mirror: Bool, turn: Turn, shift: Point = origin }

pub fn Symmetry.of_point(self, lattice: Lattice, point: Point) -> Point {
  @shift.plus(lattice.rotate(if @is_mirror { lattice.mirror(point) } else { point }, @turn))
}

pub fn Symmetry.of_pose(self, lattice: Lattice, pose: Pose) -> Pose {
  turn = if @is_mirror { lattice.negate(pose.turn) } else { pose.turn }
  Pose { at: @of_point(lattice, pose.at), turn: lattice.add_turns(@turn, turn) }
}

pub fn Symmetry.of_stick(self, lattice: Lattice, stick: Stick) -> Stick {
  Stick { from: @of_point(lattice, stick.from), to: @of_point(lattice, stick.to) }
}

pub fn Symmetry.inverse(self, lattice: Lattice) -> Symmetry {
  back = Symmetry {
    is_mirror: @is_mirror,
    turn: if @is_mirror { @turn % lattice.ways } else { lattice.negate(@turn) },
  }

  Symmetry { ..back, shift: origin.minus(back.of_point(lattice, @shift)) }
}

// ## Two-sided pieces
// Copies are never flipped over, so a figure is only sure to keep a mirror if its piece has one
// that runs through the root, along the way that it faces.

const flip = Symmetry { is_mirror: true, turn: 0 }

// Its points and its ends have that mirror. Those are all that growth looks at.
pub spec fn grows_two_sided(piece: Piece) -> Bool {
  (every point in piece.points { piece.points.has(flip.of_point(piece.lattice, point)) })
    and (every end in piece.ends { piece.ends.has(flip.of_pose(piece.lattice, end)) })
}

// Its sticks have it too, so that the figure is also seen to have it.
pub spec fn is_two_sided(piece: Piece) -> Bool {
  grows_two_sided(piece) and every stick in piece.sticks {
    (from, to) = (piece.lattice.mirror(stick.from), piece.lattice.mirror(stick.to))
    piece.sticks.has(Stick { from, to }) or piece.sticks.has(Stick { from: to, to: from })
  }
}

// A spec function can't be run, so this is how the page finds that out.
pub fn check_two_sided(piece: Piece) -> Bool {
  claim result == is_two_sided(piece)

  lattice = piece.lattice
  images = piece.sticks.map(stick => Stick {
    from: lattice.mirror(stick.from),
    to: lattice.mirror(stick.to),
  })

  images.all(image => piece.sticks.any(stick => stick.is_same(image)))
    and piece.points.all(point => piece.points.has(flip.of_point(lattice, point)))
    and piece.ends.all(end => piece.ends.has(flip.of_pose(lattice, end)))
}

// ## The frontier, walls and all

spec fn maps_sprouts(lattice: Lattice, symmetry: Symmetry, frontier: Frontier) -> Bool {
  every pose, _ in frontier.sprouts {
    lattice.allows(pose.turn) and frontier.sprouts.has(symmetry.of_pose(lattice, pose))
  }
}

spec fn maps_into_itself(lattice: Lattice, symmetry: Symmetry, frontier: Frontier) -> Bool {
  (every point in frontier.touched { frontier.touched.has(symmetry.of_point(lattice, point)) })
    and maps_sprouts(lattice, symmetry, frontier)
}

pub spec fn is_symmetric(lattice: Lattice, symmetry: Symmetry, frontier: Frontier) -> Bool {
  maps_into_itself(lattice, symmetry, frontier)
    and maps_into_itself(lattice, symmetry.inverse(lattice), frontier)
}

// A symmetric start stays symmetric. Figure.grow claims `follows`, so this covers every generation.
//
// No other proof uses this, since it's itself the rule that SPEC.md gives. `growth_keeps_balance`
// doesn't cover it: that says nothing once a piece touches a wall, even a symmetric one, or while a
// seed is waiting, or of a mirror that only the piece's points and ends have.
pub proof fn growth_keeps_symmetry(
  piece: Piece,
  symmetry: Symmetry,
  before: Frontier,
  after: Frontier,
) {
  require not symmetry.is_mirror or grows_two_sided(piece)
  require is_symmetric(piece.lattice, symmetry, before)
  require follows(piece, before, after)
  claim is_symmetric(piece.lattice, symmetry, after)

  back = symmetry.inverse(piece.lattice)
  inverse_undoes(piece.lattice, symmetry)
  maps_next_into_itself(piece, symmetry, back, before, after)

  // The same goes for the way back.
  maps_next_into_itself(piece, back, symmetry, before, after)
}

// ## The sticks that are seen

// Whether one of these copies has a stick that joins the same two points, either way round.
pub spec fn has_stick(piece: Piece, copies: [Laid], stick: Stick) -> Bool {
  any laid in copies {
    any own in piece.sticks {
      (from, to) =
        (piece.lattice.place(laid.pose, own.from), piece.lattice.place(laid.pose, own.to))
      stick == Stick { from, to } or stick == Stick { from: to, to: from }
    }
  }
}

pub spec fn looks_symmetric(piece: Piece, copies: [Laid], symmetry: Symmetry) -> Bool {
  every stick: Stick {
    if has_stick(piece, copies, stick) {
      has_stick(piece, copies, symmetry.of_stick(piece.lattice, stick))
    }
  }
}

// ## The pieces and their free ends, apart from the walls

pub spec fn maps_pieces(figure: Figure, symmetry: Symmetry) -> Bool {
  every point: Point {
    if is_covered(figure.piece, figure.laid, point) {
      is_covered(figure.piece, figure.laid, symmetry.of_point(figure.piece.lattice, point))
    }
  }
}

pub spec fn maps_figure(figure: Figure, symmetry: Symmetry) -> Bool {
  (not symmetry.is_mirror or is_two_sided(figure.piece))
    and maps_pieces(figure, symmetry)
    and maps_sprouts(figure.piece.lattice, symmetry, figure.frontier)
}

// The pieces and their free ends have this symmetry, though the walls needn't.
pub spec fn is_balanced(figure: Figure, symmetry: Symmetry) -> Bool {
  sprouts_are_ends(figure)
    and maps_figure(figure, symmetry)
    and maps_figure(figure, symmetry.inverse(figure.piece.lattice))
}

pub spec fn is_clear_of_walls(figure: Figure) -> Bool {
  every point in figure.walls { not is_covered(figure.piece, figure.laid, point) }
}

// A wall makes no difference until a piece touches it, so here the walls can be anywhere.
pub proof fn growth_keeps_balance(before: Figure, after: Figure, symmetry: Symmetry) {
  require is_balanced(before, symmetry) and has_grown(before, after) and is_clear_of_walls(after)
  claim is_balanced(after, symmetry)
  claim looks_symmetric(after.piece, after.newest(), symmetry)

  back = symmetry.inverse(before.piece.lattice)
  figure.growth_adds_copies(before, after)
  inverse_undoes(before.piece.lattice, symmetry)
  maps_next_figure(before, after, symmetry, back)
  maps_next_figure(before, after, back, symmetry)
  copies_carry_sticks(after.piece, after.newest(), symmetry)
}

// Nor does building one, if it's clear of the pieces.
pub proof fn clear_wall_keeps_balance(before: Figure, after: Figure, points: Set<Point>) {
  require has_walled(before, after, points)
  claim if is_clear_of_walls(after) {
    is_clear_of_walls(before) and every symmetry: Symmetry {
      if is_balanced(before, symmetry) { is_balanced(after, symmetry) }
    }
  }

  prove if is_clear_of_walls(after) and sprouts_are_ends(before) {
    every pose: Pose {
      after.frontier.sprouts.get(pose) == before.frontier.sprouts.get(pose)
    }
  }
}
