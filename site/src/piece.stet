// The small piece that a figure is made of: some sticks, and the ends of them that sprout.
//
// A piece has its root at the origin, and faces along the x axis. A copy is laid with its root on
// an end, facing the way that the end points.
import ./lattice { Lattice, Point, Pose, origin }

// A stick joins two neighboring points.
pub data Stick { from: Point, to: Point }

pub fn Stick.has(self, point: Point) -> Bool { @from == point or @to == point }

pub fn Stick.is_same(self, other: Stick) -> Bool { @in_order() == other.in_order() }

// Both ways of writing a stick give the same one, so that a Set has it once.
pub fn Stick.in_order(self) -> Stick {
  is_in_order = @from.x < @to.x or (@from.x == @to.x and @from.y <= @to.y)
  if is_in_order { self } else { Stick { from: @to, to: @from } }
}

// Where a stick of a piece lands when a copy is laid in this pose.
pub fn Stick.placed(self, lattice: Lattice, pose: Pose) -> Stick {
  Stick { from: lattice.place(pose, @from), to: lattice.place(pose, @to) }
}

// `points` has every point that the piece touches, and `ends` has the ends that sprout.
pub type Piece {
  pub readonly lattice: Lattice,
  pub readonly sticks: List<Stick>,
  pub readonly points: List<Point>,
  pub readonly ends: List<Pose>,
}
  // A copy touches the end that it grew from, and all of its own ends.
  claim @points.has(origin)
  claim every end in @ends { @points.has(end.at) }
  // What it touches is just what its sticks do. With no sticks, that's only its root.
  claim every stick in @sticks { @points.has(stick.from) and @points.has(stick.to) }
  claim every point in @points {
    if @sticks.is_empty() { point == origin } else { @sticks.any(stick => stick.has(point)) }
  }

// Sticks that aren't joined to the root are left out. Each loose end sprouts unless it's `capped`.
pub fn Piece.new(lattice: Lattice, sticks: [Stick], capped: [Point] = []) -> Piece {
  claim result.lattice == lattice
  claim every stick in result.sticks { sticks.has(stick) }
  claim every stick in sticks {
    if result.points.has(stick.from) or result.points.has(stick.to) { result.sticks.has(stick) }
  }

  claim every end: Pose {
    result.ends.has(end) == (is_loose_end(lattice, result.sticks, end) and not capped.has(end.at))
  }

  points = points_joined_to_root(sticks)
  joined = sticks.filter(stick => points.has(stick.from))
  ends = loose_ends(lattice, joined, points).filter(end => not capped.has(end.at))
  Piece { lattice, sticks: joined, points, ends }
}

fn points_joined_to_root(sticks: [Stick]) -> List<Point> {
  claim result.has(origin)
  claim every stick in sticks { result.has(stick.from) == result.has(stick.to) }
  claim every point in result { result == [origin] or sticks.any(stick => stick.has(point)) }

  var points: List<Point> = [origin], next = 0
  while points.get(next) is some(point) {
    invariant every done in points[..next] {
      every stick in sticks {
        if stick.has(done) { points.has(stick.from) and points.has(stick.to) }
      }
    }

    touching = sticks.filter(stick => stick.has(point))
    for at, stick in touching {
      invariant every done in touching[..at] { points.has(done.from) and points.has(done.to) }

      if not points.has(stick.from) { points.push(stick.from) }
      if not points.has(stick.to) { points.push(stick.to) }
    }

    next += 1
  }

  points
}

// A point is a loose end if just one stick reaches it, and it points away along that stick.
pub spec fn is_loose_end(lattice: Lattice, sticks: [Stick], end: Pose) -> Bool {
  lattice.allows(end.turn)
    and sticks.count(stick => stick.has(end.at)) == 1
    and any stick in sticks {
      (stick.to == end.at and lattice.step(stick.from, end.turn) == end.at)
        or (stick.from == end.at and lattice.step(stick.to, end.turn) == end.at)
    }
}

fn loose_ends(lattice: Lattice, sticks: [Stick], points: [Point]) -> List<Pose> {
  claim every end: Pose {
    result.has(end) == (points.has(end.at) and is_loose_end(lattice, sticks, end))
  }

  points.filter_map(at => {
    [stick] = sticks.filter(stick => stick.has(at)) else return none
    Pose { at, turn: try lattice.direction(if stick.to == at { stick.from } else { stick.to }, at) }
  })
}

// The ends that could be marked to sprout, whether or not they are.
pub fn Piece.loose_ends(self) -> List<Pose> { loose_ends(@lattice, @sticks, @points) }

pub fn Piece.sprouts_at(self, point: Point) -> Bool { @ends.any(end => end.at == point) }

// Makes a piece from walks that each begin at the root, with a digit for the direction of each
// step. So "1 3" on the square lattice is one step to the right and one to the left.
pub fn Piece.of_walks(lattice: Lattice, walks: Str, capped: [Point] = []) -> Piece {
  var sticks = List<Stick>()
  for walk in walks.words() {
    var from = origin
    for digit in walk.bytes {
      stick = Stick { from, to: lattice.step(from, Int(digit - '0')) }
      if not sticks.any(other => other.is_same(stick)) { sticks.push(stick) }
      from = stick.to
    }
  }

  Piece(lattice, sticks, capped)
}
