// Watches which symmetries a figure has kept, by looking at the sticks of each generation.
import ./figure { Figure, Laid }
import ./lattice { Lattice, Point, origin }
import ./piece { Piece }
import ./symmetry { Symmetry }

pub data Loss { symmetry: Symmetry, generation: Size }

// `kept` has the symmetries of every generation so far, apart from the one that moves nothing.
// They all turn about `center`, which needn't be a point of the lattice.
pub type Balance {
  pub readonly center: (F64, F64) = (0.0, 0.0),
  pub readonly kept: List<Symmetry> = [],
  pub readonly lost: List<Loss> = [],
}

pub fn Balance.new() -> Balance { Balance {} }

// Call this after each generation.
pub fn Balance.observe(edit self, figure: Figure) {
  (generation, lattice) = (figure.generation(), figure.piece.lattice)
  if generation > 1 and @kept.is_empty() { return }
  middles = middles_of_sticks(figure.piece, figure.newest())
  if generation == 1 and not middles.is_empty() {
    @center = center_of(middles)
    @kept = symmetries_about(lattice, middles)
      .filter(one => fits(lattice, one, middles) and will_grow_alike(figure, one))
    return
  }

  broken = @kept.filter(one => not fits(lattice, one, middles))
  @kept.retain(one => not broken.has(one))
  for symmetry in broken { @lost.push(Loss { symmetry, generation }) }
}

// Seeds can look symmetric by their sticks alone, and yet have their roots or marks on one side.
fn will_grow_alike(figure: Figure, candidate: Symmetry) -> Bool {
  sprouts = figure.frontier.sprouts
  (not candidate.is_mirror or symmetry.has_mirror(figure.piece))
    and sprouts.all((pose, _) => sprouts.has(candidate.of_pose(figure.piece.lattice, pose)))
}

// A stick is known by the sum of its two points, which is twice its middle, and still whole.
fn middles_of_sticks(piece: Piece, copies: [Laid]) -> Set<Point> {
  var middles = Set<Point>()
  for laid in copies {
    for stick in piece.sticks {
      middles.add(
        piece.lattice.place(laid.pose, stick.from).plus(piece.lattice.place(laid.pose, stick.to))
      )
    }
  }

  middles
}

fn fits(lattice: Lattice, symmetry: Symmetry, middles: Set<Point>) -> Bool {
  doubled = Symmetry { ..symmetry, shift: symmetry.shift.plus(symmetry.shift) }
  middles.all(middle => middles.has(doubled.of_point(lattice, middle)))
}

fn sum_of(middles: Set<Point>) -> Point {
  var sum = origin
  for middle in middles { sum = sum.plus(middle) }
  sum
}

fn center_of(middles: Set<Point>) -> (F64, F64) {
  (sum, count) = (sum_of(middles), F64(2 * middles.size))
  (F64(sum.x) / count, F64(sum.y) / count)
}

// A symmetry leaves the center where it is, so each turn and mirror has only one shift to try.
fn symmetries_about(lattice: Lattice, middles: Set<Point>) -> List<Symmetry> {
  (sum, count) = (sum_of(middles), i32(2 * middles.size))
  var found = List<Symmetry>()
  for is_mirror in [false, true] {
    for turn in 0..lattice.ways {
      if turn == 0 and not is_mirror { continue }
      gap = sum.minus(Symmetry { is_mirror, turn }.of_point(lattice, sum))
      found.push(Symmetry { is_mirror, turn, shift: Point { x: gap.x / count, y: gap.y / count } })
    }
  }

  found
}

// Says what's left in a few words, such as "4-fold, 4 mirrors".
pub fn Balance.describe(self) -> Text {
  mirrors = @kept.count(one => one.is_mirror)
  folds = @kept.size - mirrors + 1
  var parts = List<Text>()
  if folds > 1 { parts.push("{folds}-fold") }
  if mirrors > 0 { parts.push(mirrors.with_noun("mirror", "mirrors")) }
  if parts.is_empty() { "None" } else { parts.join(", ") }
}
