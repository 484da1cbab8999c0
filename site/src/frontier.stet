// The rule of growth: a copy of the piece is added at every end that nothing else touches.
import ./lattice { Point, Pose }
import ./piece { Piece }

// The number of the piece that a sprout grows from, counting in the order that they were laid. A
// seed has none.
pub type Parent = Size?

// All that the next generation depends on. `touched` has each point that a piece or a wall is on,
// and `sprouts` has the poses that its copies will be laid in.
pub data Frontier { touched: Set<Point> = Set(), sprouts: Map<Pose, Parent> = Map() }

// ## The rule
// Nothing here mentions an order, so the ends of a generation are all judged together.

pub spec fn covers(piece: Piece, laid: Pose, point: Point) -> Bool {
  any own in piece.points { piece.lattice.place(laid, own) == point }
}

pub spec fn has_end(piece: Piece, laid: Pose, end: Pose) -> Bool {
  any own in piece.ends { piece.lattice.place_end(laid, own) == end }
}

// Whether the point is touched once all the sprouts have been laid.
pub spec fn will_be_touched(piece: Piece, before: Frontier, point: Point) -> Bool {
  before.touched.has(point) or any laid, _ in before.sprouts { covers(piece, laid, point) }
}

// Whether this is an end of the copy that's `laid`, and is touched by nothing else, old or new.
pub spec fn is_free_end(piece: Piece, before: Frontier, laid: Pose, end: Pose) -> Bool {
  has_end(piece, laid, end)
    and not before.touched.has(end.at)
    and every other, _ in before.sprouts { other == laid or not covers(piece, other, end.at) }
}

pub spec fn will_sprout(piece: Piece, before: Frontier, end: Pose) -> Bool {
  any laid, _ in before.sprouts { is_free_end(piece, before, laid, end) }
}

pub spec fn follows(piece: Piece, before: Frontier, after: Frontier) -> Bool {
  (every point: Point {
    after.touched.has(point) == will_be_touched(piece, before, point)
  }) and (every end: Pose { after.sprouts.has(end) == will_sprout(piece, before, end) })
}

// ## Following it

// Which copies of one generation touch a point.
type Touch = only(Pose) | several

// Lays a copy at every sprout, and finds the next ones. The copies are numbered from `first`.
pub fn Frontier.advance(edit self, piece: Piece, first: Size) {
  claim follows(piece, old self, self)

  copies = @sprouts.keys()
  touches = touches_of(piece, copies)
  @sprouts = free_ends(piece, copies, touches, @touched, first)
  add_all(edit @touched, touches)
}

fn add_all(edit touched: Set<Point>, touches: Map<Point, Touch>) {
  claim every point: Point {
    touched.has(point) == ((old touched).has(point) or touches.has(point))
  }

  for point, _ in touches { touched.add(point) }
}

spec fn are_touches_of(piece: Piece, copies: [Pose], touches: Map<Point, Touch>) -> Bool {
  every point: Point {
    match touches.get(point) {
      none => every laid in copies { not covers(piece, laid, point) }
      some(:only(one)) => copies.has(one)
        and covers(piece, one, point)
        and every laid in copies { laid == one or not covers(piece, laid, point) }
      some(:several) => any one in copies {
        any other in copies {
          one != other and covers(piece, one, point) and covers(piece, other, point)
        }
      }
    }
  }
}

fn touches_of(piece: Piece, copies: [Pose]) -> Map<Point, Touch> {
  claim are_touches_of(piece, copies, result)

  var touches = Map<Point, Touch>()
  for laid in copies { add_touches(edit touches, piece, laid) }

  touches
}

fn with_touch(touch: Touch?, laid: Pose) -> Touch {
  if touch is none or touch == some(:only(laid)) { :only(laid) } else { :several }
}

fn add_touches(edit touches: Map<Point, Touch>, piece: Piece, laid: Pose) {
  claim every point: Point {
    before = (old touches).get(point)
    touches.get(point)
      == if covers(piece, laid, point) { some(with_touch(before, laid)) } else { before }
  }

  for own in piece.points {
    point = piece.lattice.place(laid, own)
    touches[point] = with_touch(touches.get(point), laid)
  }
}

fn free_ends(
  piece: Piece,
  copies: [Pose],
  touches: Map<Point, Touch>,
  touched: Set<Point>,
  first: Size,
) -> Map<Pose, Parent> {
  claim every end: Pose {
    result.has(end)
      == (not touched.has(end.at)
        and touches.get(end.at) != some(:several)
        and any laid in copies { has_end(piece, laid, end) })
  }

  var free = Map<Pose, Parent>()
  for number, laid in copies {
    for own in piece.ends {
      end = piece.lattice.place_end(laid, own)
      if not touched.has(end.at) and touches.get(end.at) != some(:several) {
        free[end] = first + number
      }
    }
  }

  free
}
