// Watches which symmetries a figure has kept, by looking at the sticks of each generation.
import ./figure { Figure, Laid, sprouts_are_ends }
import ./lattice { Lattice, Point, Pose, origin }
import ./piece { Piece, Stick }
import ./symmetry { Symmetry, has_stick, is_balanced, is_carried, looks_symmetric, maps_figure }

pub data Loss { symmetry: Symmetry, generation: Size }

// `kept` has the symmetries of every generation so far, apart from the one that moves nothing.
// They all turn about `center`, which needn't be a point of the lattice.
pub type Balance {
  pub readonly center: (F64, F64) = (0.0, 0.0),
  pub readonly kept: List<Symmetry> = [],
  pub readonly lost: List<Loss> = [],
}

pub fn Balance.new() -> Balance { Balance {} }

// Call this after each generation.
pub fn Balance.observe(edit self, figure: Figure) {
  proved require sprouts_are_ends(figure)
  claim every one in @kept { looks_symmetric(figure.piece, figure.newest(), one) }
  claim if figure.generation() == 1 {
    every one in @kept { is_balanced(figure, one) }
  }

  // After the first generation, a symmetry is lost just when the new sticks don't have it.
  claim if figure.generation() != 1 {
    every one: Symmetry {
      @kept.has(one)
        == ((old @kept).has(one) and looks_symmetric(figure.piece, figure.newest(), one))
    }
  }

  claim every loss: Loss {
    @lost.has(loss)
      == ((old @lost).has(loss)
        or (figure.generation() != 1
          and loss.generation == figure.generation()
          and (old @kept).has(loss.symmetry)
          and not @kept.has(loss.symmetry)))
  }

  (generation, piece, copies) = (figure.generation(), figure.piece, figure.newest())
  if generation == 1 {
    sticks = sticks_of(piece, copies)
    (@center, @kept) = if sticks.is_empty() {
      (@center, [])
    } else {
      (center_of(sticks), first_symmetries(figure, sticks))
    }

    return
  }

  if @kept.is_empty() { return }

  // There are fewer poses than sticks, and they settle most generations.
  poses = Set.of(copies.map(laid => laid.pose))
  if @kept.all(one => moves_whole_copies(piece, copies, poses, one)) { return }

  sticks = sticks_of(piece, copies)
  for one in replace(edit @kept, []) {
    if has_symmetry(piece, copies, poses, sticks, one) {
      @kept.push(one)
    } else {
      @lost.push(Loss { symmetry: one, generation })
    }
  }
}

// ## The first generation

fn first_symmetries(figure: Figure, sticks: Set<Stick>) -> List<Symmetry> {
  proved require are_sticks_of(figure.piece, figure.laid, sticks) and not sticks.is_empty()
  proved require sprouts_are_ends(figure)
  claim every one in result {
    looks_symmetric(figure.piece, figure.laid, one) and is_balanced(figure, one)
  }

  var found = List<Symmetry>()
  for one in symmetries_about(figure.piece.lattice, sticks) {
    back = one.inverse(figure.piece.lattice)
    if starts_with(figure, sticks, one) and starts_with(figure, sticks, back) { found.push(one) }
  }

  found
}

// Seeds can look symmetric by their sticks alone, and yet have their roots or marks on one side.
fn starts_with(figure: Figure, sticks: Set<Stick>, candidate: Symmetry) -> Bool {
  proved require are_sticks_of(figure.piece, figure.laid, sticks) and not sticks.is_empty()
  proved require sprouts_are_ends(figure)
  claim result
    == (looks_symmetric(figure.piece, figure.laid, candidate) and maps_figure(figure, candidate))

  (lattice, sprouts) = (figure.piece.lattice, figure.frontier.sprouts)
  proof fitting_is_symmetry(figure.piece, figure.laid, sticks, candidate)
  if not fits(lattice, candidate, sticks) { return false }
  proof symmetry.sticks_carry_points(figure, candidate)
  suits(figure.piece, candidate)
    and sprouts.all((pose, _) => sprouts.has(candidate.of_pose(lattice, pose)))
}

// A mirror only takes a copy to a copy if the piece is two-sided.
fn suits(piece: Piece, candidate: Symmetry) -> Bool {
  not candidate.is_mirror or symmetry.check_two_sided(piece)
}

// ## Later generations

spec fn are_poses_of(copies: [Laid], poses: Set<Pose>) -> Bool {
  every pose: Pose { poses.has(pose) == copies.any(laid => laid.pose == pose) }
}

// Whether the candidate takes every copy to a copy. If it doesn't, the sticks may still have it.
fn moves_whole_copies(piece: Piece, copies: [Laid], poses: Set<Pose>, candidate: Symmetry) -> Bool {
  proved require are_poses_of(copies, poses)
  claim if result { looks_symmetric(piece, copies, candidate) }

  if not suits(piece, candidate) { return false }
  if not copies.all(laid => poses.has(candidate.of_pose(piece.lattice, laid.pose))) { return false }
  proof symmetry.copies_carry_sticks(piece, copies, candidate)
  true
}

// A copy's sticks are only looked at if no copy is in the image of its pose.
fn has_symmetry(
  piece: Piece,
  copies: [Laid],
  poses: Set<Pose>,
  sticks: Set<Stick>,
  candidate: Symmetry,
) -> Bool {
  proved require are_poses_of(copies, poses) and are_sticks_of(piece, copies, sticks)
  claim result == looks_symmetric(piece, copies, candidate)

  proof symmetry.looks_symmetric_copy_by_copy(piece, copies, candidate)
  is_suited = suits(piece, candidate)
  for at, laid in copies {
    invariant every done in copies[..at] { is_carried(piece, copies, candidate, done.pose) }

    if is_suited and poses.has(candidate.of_pose(piece.lattice, laid.pose)) {
      proof symmetry.copy_carries_sticks(piece, copies, candidate, laid.pose)
    } else if not copy_fits(piece, laid.pose, candidate, sticks) {
      return false
    }
  }

  true
}

// ## Looking at sticks

fn copy_fits(piece: Piece, pose: Pose, candidate: Symmetry, sticks: Set<Stick>) -> Bool {
  piece.sticks.all(
    own => sticks.has(candidate.of_stick(piece.lattice, own.placed(piece.lattice, pose)).in_order())
  )
}

spec fn are_sticks_of(piece: Piece, copies: [Laid], sticks: Set<Stick>) -> Bool {
  (every stick: Stick {
    sticks.has(stick.in_order()) == has_stick(piece, copies, stick)
  }) and every stick in sticks { stick == stick.in_order() }
}

fn sticks_of(piece: Piece, copies: [Laid]) -> Set<Stick> {
  claim are_sticks_of(piece, copies, result)

  var sticks = Set<Stick>()
  for laid in copies {
    for own in piece.sticks { sticks.add(own.placed(piece.lattice, laid.pose).in_order()) }
  }

  prove every stick: Stick {
    sticks.has(stick) == any laid in copies {
      any own in piece.sticks { stick == own.placed(piece.lattice, laid.pose).in_order() }
    }
  }

  sticks
}

fn fits(lattice: Lattice, symmetry: Symmetry, sticks: Set<Stick>) -> Bool {
  sticks.all(stick => sticks.has(symmetry.of_stick(lattice, stick).in_order()))
}

proof fn fitting_is_symmetry(piece: Piece, copies: [Laid], sticks: Set<Stick>, one: Symmetry) {
  require are_sticks_of(piece, copies, sticks)
  claim fits(piece.lattice, one, sticks) == looks_symmetric(piece, copies, one)
}

// ## The center, and the words

// This adds up both points of each stick.
fn sum_of(sticks: Set<Stick>) -> Point {
  var sum = origin
  for stick in sticks { sum = sum.plus(stick.from).plus(stick.to) }
  sum
}

fn center_of(sticks: Set<Stick>) -> (F64, F64) {
  (sum, count) = (sum_of(sticks), F64(2 * sticks.size))
  (F64(sum.x) / count, F64(sum.y) / count)
}

// A symmetry leaves the center where it is, so each turn and mirror has only one shift to try.
fn symmetries_about(lattice: Lattice, sticks: Set<Stick>) -> List<Symmetry> {
  (sum, count) = (sum_of(sticks), i32(2 * sticks.size))
  var found = List<Symmetry>()
  for is_mirror in [false, true] {
    for turn in 0..lattice.ways {
      if turn == 0 and not is_mirror { continue }
      gap = sum.minus(Symmetry { is_mirror, turn }.of_point(lattice, sum))
      found.push(Symmetry { is_mirror, turn, shift: Point { x: gap.x / count, y: gap.y / count } })
    }
  }

  found
}

// Says what's left in a few words, such as "4-fold, 4 mirrors".
pub fn Balance.describe(self) -> Text {
  mirrors = @kept.count(one => one.is_mirror)
  folds = @kept.size - mirrors + 1
  var parts = List<Text>()
  if folds > 1 { parts.push("{folds}-fold") }
  if mirrors > 0 { parts.push(mirrors.with_noun("mirror", "mirrors")) }
  if parts.is_empty() { "None" } else { parts.join(", ") }
}
