// The lemmas behind the proofs in symmetry.stet and balance.stet.
part of symmetry

// ## The laws of the lattice

proof fn rotating_a_sum(lattice: Lattice, a: Point, b: Point, turn: Turn) {
  claim lattice.rotate(a.plus(b), turn) == lattice.rotate(a, turn).plus(lattice.rotate(b, turn))
}

proof fn mirroring_a_sum(lattice: Lattice, a: Point, b: Point) {
  claim lattice.mirror(a.plus(b)) == lattice.mirror(a).plus(lattice.mirror(b))
}

proof fn rotating_twice(lattice: Lattice, point: Point, first: Turn, second: Turn) {
  claim lattice.rotate(lattice.rotate(point, first), second)
    == lattice.rotate(point, lattice.add_turns(second, first))
}

proof fn mirroring_a_turn(lattice: Lattice, point: Point, turn: Turn) {
  claim lattice.mirror(lattice.rotate(point, turn))
    == lattice.rotate(lattice.mirror(point), lattice.negate(turn))
}

// ## Inverses

spec fn undoes(lattice: Lattice, there: Symmetry, back: Symmetry) -> Bool {
  (every point: Point {
    back.of_point(lattice, there.of_point(lattice, point)) == point
  })
    and every pose: Pose {
      not lattice.allows(pose.turn) or back.of_pose(lattice, there.of_pose(lattice, pose)) == pose
    }
}

proof fn moving_a_sum(lattice: Lattice, symmetry: Symmetry, a: Point, b: Point) {
  unshifted = Symmetry { ..symmetry, shift: origin }
  claim symmetry.of_point(lattice, a.plus(b))
    == symmetry.of_point(lattice, a).plus(unshifted.of_point(lattice, b))

  mirroring_a_sum(lattice, a, b)
  rotating_a_sum(lattice, a, b, symmetry.turn)
  rotating_a_sum(lattice, lattice.mirror(a), lattice.mirror(b), symmetry.turn)
}

proof fn undoes_about_origin(lattice: Lattice, symmetry: Symmetry, point: Point) {
  there = Symmetry { ..symmetry, shift: origin }
  back = Symmetry { ..symmetry.inverse(lattice), shift: origin }
  claim back.of_point(lattice, there.of_point(lattice, point)) == point
  claim there.of_point(lattice, back.of_point(lattice, point)) == point
}

proof fn there_and_back(lattice: Lattice, symmetry: Symmetry, point: Point) {
  back = symmetry.inverse(lattice)
  claim back.of_point(lattice, symmetry.of_point(lattice, point)) == point

  unshifted = Symmetry { ..symmetry, shift: origin }
  moving_a_sum(lattice, back, symmetry.shift, unshifted.of_point(lattice, point))
  undoes_about_origin(lattice, symmetry, point)
}

proof fn inverse_of_inverse(lattice: Lattice, symmetry: Symmetry) {
  claim symmetry.inverse(lattice).inverse(lattice)
    == Symmetry { ..symmetry, turn: symmetry.turn % lattice.ways }
}

proof fn back_and_there(lattice: Lattice, symmetry: Symmetry, point: Point) {
  back = symmetry.inverse(lattice)
  claim symmetry.of_point(lattice, back.of_point(lattice, point)) == point

  inverse_of_inverse(lattice, symmetry)
  there_and_back(lattice, back, point)
}

proof fn inverse_undoes(lattice: Lattice, symmetry: Symmetry) {
  back = symmetry.inverse(lattice)
  claim undoes(lattice, symmetry, back) and undoes(lattice, back, symmetry)

  prove every point: Point {
    back.of_point(lattice, symmetry.of_point(lattice, point)) == point
      and symmetry.of_point(lattice, back.of_point(lattice, point)) == point
  } by {
    there_and_back(lattice, symmetry, point)
    back_and_there(lattice, symmetry, point)
  }
}

// ## Copies

// Moving a copy moves each of its points along with it, to the other side if it's by a mirror.
proof fn carries_point(lattice: Lattice, symmetry: Symmetry, laid: Pose, own: Point) {
  twin = if symmetry.is_mirror { flip.of_point(lattice, own) } else { own }
  claim lattice.place(symmetry.of_pose(lattice, laid), twin)
    == symmetry.of_point(lattice, lattice.place(laid, own))

  moving_a_sum(lattice, symmetry, laid.at, lattice.rotate(own, laid.turn))
  if symmetry.is_mirror {
    mirroring_a_turn(lattice, own, laid.turn)
    rotating_twice(lattice, lattice.mirror(own), lattice.negate(laid.turn), symmetry.turn)
  } else {
    rotating_twice(lattice, own, laid.turn, symmetry.turn)
  }
}

proof fn carries_end(lattice: Lattice, symmetry: Symmetry, laid: Pose, own: Pose) {
  twin = if symmetry.is_mirror { flip.of_pose(lattice, own) } else { own }
  claim lattice.place_end(symmetry.of_pose(lattice, laid), twin)
    == symmetry.of_pose(lattice, lattice.place_end(laid, own))

  carries_point(lattice, symmetry, laid, own.at)
}

proof fn keeps_covering(piece: Piece, symmetry: Symmetry, laid: Pose, point: Point) {
  require not symmetry.is_mirror or grows_two_sided(piece)
  require covers(piece, laid, point)
  claim covers(
    piece,
    symmetry.of_pose(piece.lattice, laid),
    symmetry.of_point(piece.lattice, point),
  )

  if piece.points.first_where(own => piece.lattice.place(laid, own) == point) is some(own) {
    carries_point(piece.lattice, symmetry, laid, own)
  }
}

proof fn keeps_end(piece: Piece, symmetry: Symmetry, laid: Pose, end: Pose) {
  require not symmetry.is_mirror or grows_two_sided(piece)
  require has_end(piece, laid, end)
  claim has_end(piece, symmetry.of_pose(piece.lattice, laid), symmetry.of_pose(piece.lattice, end))

  if piece.ends.first_where(own => piece.lattice.place_end(laid, own) == end) is some(own) {
    carries_end(piece.lattice, symmetry, laid, own)
  }
}

// ## Sticks

// The image of each stick of a copy in this pose is a stick of one of the copies.
pub spec fn is_carried(piece: Piece, copies: [Laid], symmetry: Symmetry, pose: Pose) -> Bool {
  every own in piece.sticks {
    has_stick(piece, copies, symmetry.of_stick(piece.lattice, own.placed(piece.lattice, pose)))
  }
}

pub proof fn looks_symmetric_copy_by_copy(piece: Piece, copies: [Laid], symmetry: Symmetry) {
  claim looks_symmetric(piece, copies, symmetry)
    == every laid in copies { is_carried(piece, copies, symmetry, laid.pose) }
}

// If a copy has an image among the copies, so does each of its sticks.
pub proof fn copy_carries_sticks(piece: Piece, copies: [Laid], symmetry: Symmetry, pose: Pose) {
  require not symmetry.is_mirror or is_two_sided(piece)
  require any other in copies { other.pose == symmetry.of_pose(piece.lattice, pose) }
  claim is_carried(piece, copies, symmetry, pose)

  prove every own in piece.sticks {
    has_stick(piece, copies, symmetry.of_stick(piece.lattice, own.placed(piece.lattice, pose)))
  } by {
    carries_point(piece.lattice, symmetry, pose, own.from)
    carries_point(piece.lattice, symmetry, pose, own.to)
  }
}

pub proof fn copies_carry_sticks(piece: Piece, copies: [Laid], symmetry: Symmetry) {
  require not symmetry.is_mirror or is_two_sided(piece)
  require every laid in copies {
    any other in copies { other.pose == symmetry.of_pose(piece.lattice, laid.pose) }
  }

  claim looks_symmetric(piece, copies, symmetry)

  prove every laid in copies { is_carried(piece, copies, symmetry, laid.pose) } by {
    copy_carries_sticks(piece, copies, symmetry, laid.pose)
  }

  looks_symmetric_copy_by_copy(piece, copies, symmetry)
}

pub proof fn sticks_carry_points(figure: Figure, symmetry: Symmetry) {
  (piece, lattice) = (figure.piece, figure.piece.lattice)

  require not piece.sticks.is_empty() and looks_symmetric(piece, figure.laid, symmetry)

  claim maps_pieces(figure, symmetry)

  prove every laid in figure.laid {
    every own in piece.sticks {
      image = symmetry.of_stick(lattice, own.placed(lattice, laid.pose))
      is_covered(piece, figure.laid, image.from) and is_covered(piece, figure.laid, image.to)
    }
  } by {
    prove has_stick(piece, figure.laid, own.placed(lattice, laid.pose))
  }
}

// ## Generations

spec fn is_symmetric_by(piece: Piece, there: Symmetry, back: Symmetry, frontier: Frontier) -> Bool {
  (grows_two_sided(piece) or not (there.is_mirror or back.is_mirror))
    and undoes(piece.lattice, there, back)
    and undoes(piece.lattice, back, there)
    and maps_sprouts(piece.lattice, there, frontier)
    and maps_sprouts(piece.lattice, back, frontier)
}

// Whatever touched the image of a free end could be mapped back, and would touch the end itself.
proof fn keeps_free_end(
  piece: Piece,
  there: Symmetry,
  back: Symmetry,
  before: Frontier,
  laid: Pose,
  end: Pose,
) {
  require is_symmetric_by(piece, there, back, before)
  require is_free_end(piece, before, laid, end)
  require not before.touched.has(there.of_point(piece.lattice, end.at))

  (laid_image, end_image) = (there.of_pose(piece.lattice, laid), there.of_pose(piece.lattice, end))
  claim is_free_end(piece, before, laid_image, end_image)

  keeps_end(piece, there, laid, end)
  prove back.of_point(piece.lattice, end_image.at) == end.at
  prove every other, _ in before.sprouts {
    if covers(piece, other, end_image.at) { other == laid_image }
  } by {
    keeps_covering(piece, back, other, end_image.at)

    // Only one copy touches a free end.
    prove back.of_pose(piece.lattice, other) == laid
  }
}

proof fn maps_next_into_itself(
  piece: Piece,
  there: Symmetry,
  back: Symmetry,
  before: Frontier,
  after: Frontier,
) {
  require is_symmetric_by(piece, there, back, before)
  require maps_into_itself(piece.lattice, there, before)
    and maps_into_itself(piece.lattice, back, before)
  require follows(piece, before, after)
  claim maps_into_itself(piece.lattice, there, after)

  prove every point: Point {
    every laid, _ in before.sprouts {
      if covers(piece, laid, point) {
        will_be_touched(piece, before, there.of_point(piece.lattice, point))
      }
    }
  } by {
    keeps_covering(piece, there, laid, point)
  }

  prove every end: Pose {
    every laid, _ in before.sprouts {
      if is_free_end(piece, before, laid, end) {
        will_sprout(piece, before, there.of_pose(piece.lattice, end))
      }
    }
  } by {
    keeps_free_end(piece, there, back, before, laid, end)
  }
}

// The image of an end is on a new piece, so there's no wall on it.
proof fn maps_next_figure(before: Figure, after: Figure, there: Symmetry, back: Symmetry) {
  (piece, lattice) = (before.piece, before.piece.lattice)

  require is_symmetric_by(piece, there, back, before.frontier)
  require maps_pieces(before, there) and maps_pieces(before, back)
  require has_grown(before, after) and is_clear_of_walls(after)

  claim maps_pieces(after, there) and maps_sprouts(lattice, there, after.frontier)

  figure.growth_adds_copies(before, after)
  prove every point: Point {
    every laid, _ in before.frontier.sprouts {
      if covers(piece, laid, point) {
        is_covered(piece, after.laid, there.of_point(lattice, point))
      }
    }
  } by {
    keeps_covering(piece, there, laid, point)
  }

  prove every end: Pose {
    every laid, _ in before.frontier.sprouts {
      if is_free_end(piece, before.frontier, laid, end) {
        will_sprout(piece, before.frontier, there.of_pose(lattice, end))
      }
    }
  } by {
    prove not after.walls.has(there.of_point(lattice, end.at))
    prove back.of_point(lattice, there.of_point(lattice, end.at)) == end.at
    keeps_free_end(piece, there, back, before.frontier, laid, end)
  }
}
