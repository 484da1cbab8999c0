// The ways to turn or mirror the whole table, and the proof that growth keeps each of them.
import ./figure { Figure, Laid, has_grown, has_walled, is_covered, sprouts_are_ends }
import ./frontier { Frontier, covers, follows, has_end, is_free_end, will_be_touched, will_sprout }
import ./lattice { Lattice, Point, Pose, Turn, origin }
import ./piece { Piece, Stick }

part proofs/symmetry

// It mirrors in the x axis or not, then turns about the origin, and then shifts.
pub data Symmetry { is_mirror: Bool, turn: Turn, shift: Point = origin }

pub fn Symmetry.of_point(self, lattice: Lattice, point: Point) -> Point {
  @shift.plus(lattice.rotate(if @is_mirror { lattice.mirror(point) } else { point }, @turn))
}

pub fn Symmetry.of_pose(self, lattice: Lattice, pose: Pose) -> Pose {
  turn = if @is_mirror { lattice.negate(pose.turn) } else { pose.turn }
  Pose { at: @of_point(lattice, pose.at), turn: lattice.add_turns(@turn, turn) }
}

pub fn Symmetry.of_stick(self, lattice: Lattice, stick: Stick) -> Stick {
  Stick { from: @of_point(lattice, stick.from), to: @of_point(lattice, stick.to) }
}

pub fn Symmetry.inverse(self, lattice: Lattice) -> Symmetry {
  back = Symmetry {
    is_mirror: @is_mirror,
    turn: if @is_mirror { @turn % lattice.ways } else { lattice.negate(@turn) },
  }

  Symmetry { ..back, shift: origin.minus(back.of_point(lattice, @shift)) }
}

const flip = Symmetry { is_mirror: true, turn: 0 }

// Copies are never flipped over, so a figure is only sure to keep a mirror if its piece has one
// that runs through the root, along the way that it faces.
pub spec fn is_own_mirror_image(piece: Piece) -> Bool {
  (every point in piece.points { piece.points.has(flip.of_point(piece.lattice, point)) })
    and (every end in piece.ends { piece.ends.has(flip.of_pose(piece.lattice, end)) })
}

// The same, and stick for stick too.
pub spec fn is_two_sided(piece: Piece) -> Bool {
  is_own_mirror_image(piece) and every stick in piece.sticks {
    (from, to) = (piece.lattice.mirror(stick.from), piece.lattice.mirror(stick.to))
    piece.sticks.has(Stick { from, to }) or piece.sticks.has(Stick { from: to, to: from })
  }
}

pub fn has_mirror(piece: Piece) -> Bool {
  claim result == is_two_sided(piece)

  lattice = piece.lattice
  images = piece.sticks.map(stick => Stick {
    from: lattice.mirror(stick.from),
    to: lattice.mirror(stick.to),
  })

  images.all(image => piece.sticks.any(stick => stick.is_same(image)))
    and piece.points.all(point => piece.points.has(flip.of_point(lattice, point)))
    and piece.ends.all(end => piece.ends.has(flip.of_pose(lattice, end)))
}

spec fn maps_sprouts(lattice: Lattice, symmetry: Symmetry, frontier: Frontier) -> Bool {
  every pose, _ in frontier.sprouts {
    lattice.allows(pose.turn) and frontier.sprouts.has(symmetry.of_pose(lattice, pose))
  }
}

spec fn maps_into_itself(lattice: Lattice, symmetry: Symmetry, frontier: Frontier) -> Bool {
  (every point in frontier.touched { frontier.touched.has(symmetry.of_point(lattice, point)) })
    and maps_sprouts(lattice, symmetry, frontier)
}

pub spec fn is_symmetric(lattice: Lattice, symmetry: Symmetry, frontier: Frontier) -> Bool {
  maps_into_itself(lattice, symmetry, frontier)
    and maps_into_itself(lattice, symmetry.inverse(lattice), frontier)
}

// A symmetric start stays symmetric. Figure.grow claims `follows`, so this covers every generation.
pub proof fn growth_keeps_symmetry(
  piece: Piece,
  symmetry: Symmetry,
  before: Frontier,
  after: Frontier,
) {
  require not symmetry.is_mirror or is_own_mirror_image(piece)
  require is_symmetric(piece.lattice, symmetry, before)
  require follows(piece, before, after)
  claim is_symmetric(piece.lattice, symmetry, after)

  back = symmetry.inverse(piece.lattice)
  inverse_undoes(piece.lattice, symmetry)
  maps_next_into_itself(piece, symmetry, back, before, after)

  // The same goes for the way back.
  maps_next_into_itself(piece, back, symmetry, before, after)
}

// ## The sticks that are seen

// Whether one of these copies has a stick that joins the same two points, either way round.
pub spec fn has_stick(piece: Piece, copies: [Laid], stick: Stick) -> Bool {
  any laid in copies {
    any own in piece.sticks {
      (from, to) =
        (piece.lattice.place(laid.pose, own.from), piece.lattice.place(laid.pose, own.to))
      stick == Stick { from, to } or stick == Stick { from: to, to: from }
    }
  }
}

pub spec fn looks_symmetric(piece: Piece, copies: [Laid], symmetry: Symmetry) -> Bool {
  every stick: Stick {
    if has_stick(piece, copies, stick) {
      has_stick(piece, copies, symmetry.of_stick(piece.lattice, stick))
    }
  }
}

// The image of each stick of a copy in this pose is a stick of one of the copies.
pub spec fn is_carried(piece: Piece, copies: [Laid], symmetry: Symmetry, pose: Pose) -> Bool {
  every own in piece.sticks {
    has_stick(piece, copies, symmetry.of_stick(piece.lattice, own.placed(piece.lattice, pose)))
  }
}

pub proof fn looks_symmetric_copy_by_copy(piece: Piece, copies: [Laid], symmetry: Symmetry) {
  claim looks_symmetric(piece, copies, symmetry)
    == every laid in copies { is_carried(piece, copies, symmetry, laid.pose) }
}

// If a copy has an image among the copies, so does each of its sticks.
pub proof fn copy_carries_sticks(piece: Piece, copies: [Laid], symmetry: Symmetry, pose: Pose) {
  require not symmetry.is_mirror or is_two_sided(piece)
  require any other in copies { other.pose == symmetry.of_pose(piece.lattice, pose) }
  claim is_carried(piece, copies, symmetry, pose)

  prove every own in piece.sticks {
    has_stick(piece, copies, symmetry.of_stick(piece.lattice, own.placed(piece.lattice, pose)))
  } by {
    carries_point(piece.lattice, symmetry, pose, own.from)
    carries_point(piece.lattice, symmetry, pose, own.to)
  }
}

pub proof fn copies_carry_sticks(piece: Piece, copies: [Laid], symmetry: Symmetry) {
  require not symmetry.is_mirror or is_two_sided(piece)
  require every laid in copies {
    any other in copies { other.pose == symmetry.of_pose(piece.lattice, laid.pose) }
  }

  claim looks_symmetric(piece, copies, symmetry)

  prove every laid in copies { is_carried(piece, copies, symmetry, laid.pose) } by {
    copy_carries_sticks(piece, copies, symmetry, laid.pose)
  }

  looks_symmetric_copy_by_copy(piece, copies, symmetry)
}

// ## A figure among walls

pub spec fn maps_pieces(figure: Figure, symmetry: Symmetry) -> Bool {
  every point: Point {
    if is_covered(figure.piece, figure.laid, point) {
      is_covered(figure.piece, figure.laid, symmetry.of_point(figure.piece.lattice, point))
    }
  }
}

pub proof fn sticks_carry_points(figure: Figure, symmetry: Symmetry) {
  (piece, lattice) = (figure.piece, figure.piece.lattice)

  require not piece.sticks.is_empty() and looks_symmetric(piece, figure.laid, symmetry)

  claim maps_pieces(figure, symmetry)

  prove every laid in figure.laid {
    every own in piece.sticks {
      image = symmetry.of_stick(lattice, own.placed(lattice, laid.pose))
      is_covered(piece, figure.laid, image.from) and is_covered(piece, figure.laid, image.to)
    }
  } by {
    prove has_stick(piece, figure.laid, own.placed(lattice, laid.pose))
  }
}

pub spec fn maps_figure(figure: Figure, symmetry: Symmetry) -> Bool {
  (not symmetry.is_mirror or is_two_sided(figure.piece))
    and maps_pieces(figure, symmetry)
    and maps_sprouts(figure.piece.lattice, symmetry, figure.frontier)
}

// The pieces and their free ends have this symmetry, though the walls needn't.
pub spec fn is_balanced(figure: Figure, symmetry: Symmetry) -> Bool {
  sprouts_are_ends(figure)
    and maps_figure(figure, symmetry)
    and maps_figure(figure, symmetry.inverse(figure.piece.lattice))
}

pub spec fn is_clear_of_walls(figure: Figure) -> Bool {
  every point in figure.walls { not is_covered(figure.piece, figure.laid, point) }
}

// A wall makes no difference until a piece touches it.
pub proof fn growth_keeps_balance(before: Figure, after: Figure, symmetry: Symmetry) {
  require is_balanced(before, symmetry) and has_grown(before, after) and is_clear_of_walls(after)
  claim is_balanced(after, symmetry)
  claim looks_symmetric(after.piece, after.newest(), symmetry)

  back = symmetry.inverse(before.piece.lattice)
  figure.growth_adds_copies(before, after)
  inverse_undoes(before.piece.lattice, symmetry)
  maps_next_figure(before, after, symmetry, back)
  maps_next_figure(before, after, back, symmetry)
  copies_carry_sticks(after.piece, after.newest(), symmetry)
}

pub proof fn clear_wall_keeps_balance(before: Figure, after: Figure, points: Set<Point>) {
  require has_walled(before, after, points)
  claim if is_clear_of_walls(after) {
    is_clear_of_walls(before) and every symmetry: Symmetry {
      if is_balanced(before, symmetry) { is_balanced(after, symmetry) }
    }
  }

  prove if is_clear_of_walls(after) and sprouts_are_ends(before) {
    every pose: Pose {
      after.frontier.sprouts.get(pose) == before.frontier.sprouts.get(pose)
    }
  }
}
