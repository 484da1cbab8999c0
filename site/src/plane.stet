// Where the lattice lies on the table. A stick is one unit long, y runs down the screen, and the
// lattice's x axis points up it.
import shading { Vec2, round, vec2 }
import ./lattice { Lattice, Point, Turn, origin }
import ./piece { Piece }

// The height of a triangle whose sides are 1.
const triangle_height: F32 = 0.8660254

// The lattice's y axis, as it's seen on the table.
pub fn second_axis(lattice: Lattice) -> Vec2 {
  if lattice == :square { vec2(1, 0) } else { vec2(triangle_height, -0.5) }
}

pub fn between_points(lattice: Lattice, x: F32, y: F32) -> Vec2 {
  vec2(0, -x) + second_axis(lattice) * y
}

pub fn position(lattice: Lattice, point: Point) -> Vec2 {
  between_points(lattice, F32(point.x), F32(point.y))
}

pub fn heading(lattice: Lattice, turn: Turn) -> Vec2 {
  position(lattice, lattice.step(origin, turn))
}

// The cosine and sine of a turn, as Vec2.rotate takes them.
pub fn rotation(lattice: Lattice, turn: Turn) -> Vec2 { heading(lattice, turn).perpendicular() }

// How far a place is from the nearest point, for a lattice with this second axis. Shaders use it.
pub fn offset_from_point(axis: Vec2, at: Vec2) -> Vec2 {
  column = shading.floor(at.x / axis.x)
  (left, right) = (at - axis * column, at - axis * (column + 1))
  (from_left, from_right) =
    (vec2(left.x, left.y - round(left.y)), vec2(right.x, right.y - round(right.y)))
  if from_left.length_squared() <= from_right.length_squared() { from_left } else { from_right }
}

pub fn nearest_point(lattice: Lattice, at: Vec2) -> Point {
  axis = second_axis(lattice)
  exact = at - offset_from_point(axis, at)
  y = round(exact.x / axis.x)
  Point { x: to_whole(axis.y * y - exact.y), y: to_whole(y) }
}

fn to_whole(x: F32) -> i32 { i32(round(x).to_int_clamped(-10_000_000, 10_000_000)) }

pub fn distance_to_segment(at: Vec2, from: Vec2, to: Vec2) -> F32 {
  span = to - from
  along = shading.saturate((at - from).dot(span) / max(span.length_squared(), 0.000001))
  (at - from - span * along).length()
}

// How far the piece goes from its root.
pub fn reach(piece: Piece) -> F32 {
  var farthest: F32 = 0
  for point in piece.points {
    farthest = max(farthest, position(piece.lattice, point).length())
  }

  farthest
}
