// What a wall is made of, which points it stands on, and what's left once it's erased.
import bytes { Bytes }
import ./lattice { Point }
import ./piece { Piece }
import ./plane

// One straight part of a wall. A plan has all its walls as one list of these, in the order that
// they were drawn, and a wall goes on for as long as each begins where the one before it ended.
//
// `after` is how many generations are laid before it goes up. It `ends_wall` if what was drawn next
// has been erased, so that what follows it now is another wall, wherever that begins.
pub data Segment { from: Point, to: Point, after: Size = 0, ends_wall: Bool = false }

// Links, entries and stored figures have the field by this name.
pub Segment is Bytes { ends_wall as "is_closed" }

// ## Where a wall stands

// Half of a wall's thickness. It's thick enough that no copy of the piece can reach across.
pub fn radius(piece: Piece) -> F32 { plane.reach(piece) / 2 + 0.26 }

pub fn points(piece: Piece, from: Point, to: Point) -> Set<Point> {
  (lattice, half_width) = (piece.lattice, radius(piece))
  (start, end) = (plane.position(lattice, from), plane.position(lattice, to))
  steps = (end - start).length().to_int_clamped() + 1
  margin = i32(half_width.to_int_clamped(0, 100) + 3)

  // Only the points round each step are tried, since a long wall's bounding box could be vast.
  var found = Set<Point>()
  for step in 0..=steps {
    near = plane.nearest_point(lattice, start.mix(end, F32(step) / F32(steps)))
    for x in -margin..=margin {
      for y in -margin..=margin {
        point = near.plus(Point { x, y })
        distance = plane.distance_to_segment(plane.position(lattice, point), start, end)
        if distance <= half_width { found.add(point) }
      }
    }
  }

  found
}

// ## Whole walls

// Each segment from one of these to the other begins where the one drawn before it ended.
pub spec fn are_one_wall(segments: [Segment], one: Int, other: Int) -> Bool {
  every k in min(one, other)..max(one, other) {
    segments[k + 1].from == segments[k].to and not segments[k].ends_wall
  }
}

fn leads_to(earlier: Segment, later: Segment) -> Bool {
  later.from == earlier.to and not earlier.ends_wall
}

// The first segment of the wall that has the picked one, and the one after its last.
pub fn extent(segments: [Segment], picked: Size) -> (Size, Size) {
  require picked < segments.size
  claim result.0 <= picked < result.1 <= segments.size
  claim every i in 0..segments.size {
    (result.0 <= i < result.1) == are_one_wall(segments, i, picked)
  }

  var first = picked, end = picked + 1
  while first > 0 and leads_to(segments[first - 1], segments[first]) { first -= 1 }
  while end < segments.size and leads_to(segments[end - 1], segments[end]) { end += 1 }
  (first, end)
}

// Where a segment is in the list, once those from `first` to before `end` have gone.
pub spec fn moved(i: Int, first: Int, end: Int) -> Int {
  if i < first { i } else { i - (end - first) }
}

// All the segments, except those of the wall that has the picked one.
pub fn without_wall(segments: [Segment], picked: Size) -> List<Segment> {
  require picked < segments.size
  spec first = extent(segments, picked).0
  spec end = extent(segments, picked).1
  claim result.size == segments.size - (end - first)

  // Each other wall has all of its segments, where they were.
  claim every i, one in segments {
    are_one_wall(segments, i, picked)
      or Segment { ..result[moved(i, first, end)], ends_wall: one.ends_wall } == one
  }

  // No wall is split, and no two become one, which the next click would erase together.
  claim every i in 0..segments.size {
    every j in 0..segments.size {
      are_one_wall(segments, i, picked)
        or are_one_wall(segments, j, picked)
        or are_one_wall(result, moved(i, first, end), moved(j, first, end))
          == are_one_wall(segments, i, j)
    }
  }

  (from, to) = extent(segments, picked)
  var left = segments[..from] + segments[to..]
  if from > 0 { left[from - 1].ends_wall = true }
  left
}
