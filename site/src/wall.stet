// Which points a straight stretch of wall stands on.
import ./lattice { Point }
import ./piece { Piece }
import ./plane

// Half of a wall's thickness. It's thick enough that no copy of the piece can reach across.
pub fn radius(piece: Piece) -> F32 { plane.reach(piece) / 2 + 0.26 }

pub fn points(piece: Piece, from: Point, to: Point) -> Set<Point> {
  (lattice, half_width) = (piece.lattice, radius(piece))
  (start, end) = (plane.position(lattice, from), plane.position(lattice, to))
  steps = (end - start).length().to_int_clamped() + 1
  margin = i32(half_width.to_int_clamped(0, 100) + 3)

  // Only the points round each step are tried, since a long wall's bounding box could be vast.
  var found = Set<Point>()
  for step in 0..=steps {
    near = plane.nearest_point(lattice, start.mix(end, F32(step) / F32(steps)))
    for x in -margin..=margin {
      for y in -margin..=margin {
        point = near.plus(Point { x, y })
        distance = plane.distance_to_segment(plane.position(lattice, point), start, end)
        if distance <= half_width { found.add(point) }
      }
    }
  }

  found
}
