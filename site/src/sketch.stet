// The changes that can be made to a piece on the drawing pad.
import shading { Vec2 }
import ./lattice { Lattice, Point }
import ./piece { Piece, Stick }
import ./plane

// Each stick is drawn a hundred thousand times, so a piece has to stay small.
pub const most_sticks = 12

pub fn is_on_pad(lattice: Lattice, point: Point) -> Bool {
  plane.position(lattice, point).length() < 3.2
}

pub fn pad_points(lattice: Lattice) -> List<Point> {
  var points = List<Point>()
  for x in -3..=3 {
    for y in -3..=3 { points.push(Point { x: i32(x), y: i32(y) }) }
  }

  points.filter(point => is_on_pad(lattice, point))
}

pub fn has_stick(piece: Piece, stick: Stick) -> Bool { piece.sticks.any(own => own.is_same(stick)) }

// The piece's sticks, and those that could be joined to it, in an order that drawing doesn't
// change.
pub fn slots(piece: Piece) -> List<Stick> {
  var found = List<Stick>()
  for from in pad_points(piece.lattice) {
    for turn in 0..piece.lattice.ways / 2 {
      to = piece.lattice.step(from, turn)
      is_joined = piece.points.has(from) or piece.points.has(to)
      if is_joined and is_on_pad(piece.lattice, to) { found.push(Stick { from, to }) }
    }
  }

  found
}

pub fn capped_ends(piece: Piece) -> List<Point> {
  piece.loose_ends().map(end => end.at).filter(point => not piece.sprouts_at(point))
}

// Adds a stick or takes it away, along with any that only it joined to the root.
pub fn toggle_stick(piece: Piece, stick: Stick) -> Piece {
  var sticks = piece.sticks.filter(own => not own.is_same(stick))
  if not has_stick(piece, stick) { sticks.push(stick) }
  Piece(piece.lattice, sticks, capped_ends(piece))
}

pub fn toggle_end(piece: Piece, end: Point) -> Piece {
  var capped = capped_ends(piece).filter(point => point != end)
  if piece.sprouts_at(end) { capped.push(end) }
  Piece(piece.lattice, piece.sticks, capped)
}

// The point that a place is close enough to be meant for.
pub fn point_at(lattice: Lattice, at: Vec2) -> Point? {
  point = plane.nearest_point(lattice, at)
  is_close = (plane.position(lattice, point) - at).length() < 0.3
  if is_close and is_on_pad(lattice, point) { point } else { none }
}

// The points that a straight move passes close to, in order.
pub fn points_along(lattice: Lattice, from: Vec2, to: Vec2) -> List<Point> {
  steps = ((to - from).length() * 10).to_int_clamped() + 1
  var points = List<Point>()
  for step in 1..=steps {
    point = point_at(lattice, from.mix(to, F32(step) / F32(steps))) else continue
    if points.last() != point { points.push(point) }
  }

  points
}

pub fn slot_at(piece: Piece, at: Vec2) -> Stick? {
  slots(piece)
    .filter(stick => distance(piece.lattice, stick, at) < 0.3)
    .min_by(stick => distance(piece.lattice, stick, at))
}

fn distance(lattice: Lattice, stick: Stick, at: Vec2) -> F32 {
  plane.distance_to_segment(
    at,
    plane.position(lattice, stick.from),
    plane.position(lattice, stick.to),
  )
}
