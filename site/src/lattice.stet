// The points that sticks run between, and the ways to turn, move and mirror them.
//
// Everything here is in whole numbers, so two ends either meet exactly or not at all.

// `ways` is how many sticks can meet at a point.
pub table Lattice | ways: Int | label: Str {
  square          | 4         | "Squares"
  triangular      | 6         | "Triangles"
}

// A number of quarter turns on the square lattice, or of sixths on the triangular one, clockwise.
pub type Turn = Int where 0 <= it < 6

// The x axis points the way that a piece faces, and the y axis is one turn clockwise from it.
//
// Sums of points wrap around, which lets the laws below hold with no exceptions. No figure comes
// anywhere near the distance at which that would show.
pub data Point { x: i32, y: i32 }

pub const origin = Point { x: 0, y: 0 }

pub fn Point.plus(self, other: Point) -> Point { Point { x: @x +% other.x, y: @y +% other.y } }

pub fn Point.minus(self, other: Point) -> Point { Point { x: @x -% other.x, y: @y -% other.y } }

// Where a copy of a piece has its root, and which way it faces.
pub data Pose { at: Point, turn: Turn }

pub fn Lattice.allows(self, turn: Turn) -> Bool { turn < @ways }

pub fn Lattice.add_turns(self, first: Turn, second: Turn) -> Turn { (first + second) % @ways }

// The same amount of turning, in the other direction.
pub fn Lattice.negate(self, turn: Turn) -> Turn { (12 - turn) % @ways }

// Turns a point about the origin.
pub fn Lattice.rotate(self, point: Point, turn: Turn) -> Point {
  (x, y) = (point.x, point.y)
  (turned_x, turned_y) = match (self, turn % @ways) {
    (_, 0) => (x, y)
    (:square, 1) => (0 -% y, x)
    (:square, 3) => (y, 0 -% x)
    (:triangular, 1) => (0 -% y, x +% y)
    (:triangular, 2) => (0 -% x -% y, x)
    (:triangular, 4) => (y, 0 -% x -% y)
    (:triangular, 5) => (x +% y, 0 -% x)
    else => (0 -% x, 0 -% y)
  }

  Point { x: turned_x, y: turned_y }
}

// Mirrors a point in the x axis.
pub fn Lattice.mirror(self, point: Point) -> Point {
  Point { x: if self == :square { point.x } else { point.x +% point.y }, y: 0 -% point.y }
}

// The point that's one stick away in this direction.
pub fn Lattice.step(self, from: Point, turn: Turn) -> Point {
  from.plus(@rotate(Point { x: 1, y: 0 }, turn))
}

// The direction from a point to its neighbor, or none if the two aren't neighbors.
pub fn Lattice.direction(self, from: Point, to: Point) -> Turn? {
  claim every turn: Turn {
    (result == some(turn)) == (@allows(turn) and @step(from, turn) == to)
  }

  for turn in 0..@ways {
    if @step(from, turn) == to { return turn }
  }

  none
}

// Where a point of a piece lands when a copy is laid in this pose.
pub fn Lattice.place(self, pose: Pose, point: Point) -> Point {
  pose.at.plus(@rotate(point, pose.turn))
}

// The same for an end of the piece, which has a direction too.
pub fn Lattice.place_end(self, pose: Pose, end: Pose) -> Pose {
  Pose { at: @place(pose, end.at), turn: @add_turns(pose.turn, end.turn) }
}
