// Which wall a click is on, which stretches make it up, and what's left once it's erased.
import shading { Vec2 }
import ./experiment { Plan, Wall }
import ./plane
import ./wall

// ## Aiming

// These are in pixels. Gaps that differ by no more than `rounding` are as near as each other.
const reach: F32 = 12
const rounding: F32 = 0.01

// The stretch that a click at this place picks, at a scale of so many pixels to a stick.
pub fn stretch_near(plan: Plan, at: Vec2, scale: F32) -> Size? {
  claim if result is some(stretch) { stretch < plan.walls.size }

  (lattice, radius) = (plan.piece.lattice, wall.radius(plan.piece))
  nearest(plan.walls.map(one => {
    (from, to) = (plane.position(lattice, one.from), plane.position(lattice, one.to))
    max(plane.distance_to_segment(at, from, to) - radius, 0) * scale
  }))
}

// The last of the smallest gaps that are within reach.
fn nearest(gaps: [F32]) -> Size? {
  spec are_numbers = every gap in gaps { gap >= 0 }
  claim if are_numbers {
    (result is none) == every gap in gaps { gap > 12 }
  }

  claim if are_numbers and result is some(picked) {
    gaps[picked] <= 12 and every i, gap in gaps {
      gaps[picked] <= gap + 0.01 and (i <= picked or gap > gaps[picked])
    }
  }

  least = try gaps.min()
  gaps.find_last_where(gap => gap <= reach and gap <= least + rounding)
}

// ## Whole walls

// Each stretch from one of these to the other begins where the one drawn before it ended.
pub spec fn are_one_wall(walls: [Wall], one: Int, other: Int) -> Bool {
  every k in min(one, other)..max(one, other) {
    walls[k + 1].from == walls[k].to and not walls[k].is_closed
  }
}

fn leads_to(earlier: Wall, later: Wall) -> Bool {
  later.from == earlier.to and not earlier.is_closed
}

// The first stretch of the wall that has this one, and the one after its last.
pub fn extent(walls: [Wall], stretch: Size) -> (Size, Size) {
  require stretch < walls.size
  claim result.0 <= stretch < result.1 <= walls.size
  claim every i in 0..walls.size {
    (result.0 <= i < result.1) == are_one_wall(walls, i, stretch)
  }

  var first = stretch, end = stretch + 1
  while first > 0 and leads_to(walls[first - 1], walls[first]) { first -= 1 }
  while end < walls.size and leads_to(walls[end - 1], walls[end]) { end += 1 }
  (first, end)
}

// Where a stretch is in the list, once those from `first` to before `end` have gone.
pub spec fn moved(i: Int, first: Int, end: Int) -> Int {
  if i < first { i } else { i - (end - first) }
}

// All the stretches, except those of the wall that has this one.
pub fn without_wall(walls: [Wall], stretch: Size) -> List<Wall> {
  require stretch < walls.size
  spec first = extent(walls, stretch).0
  spec end = extent(walls, stretch).1
  claim result.size == walls.size - (end - first)

  // Each other wall has all of its stretches, where they were.
  claim every i, one in walls {
    are_one_wall(walls, i, stretch)
      or Wall { ..result[moved(i, first, end)], is_closed: one.is_closed } == one
  }

  // No wall is split, and no two become one, which the next click would erase together.
  claim every i in 0..walls.size {
    every j in 0..walls.size {
      are_one_wall(walls, i, stretch)
        or are_one_wall(walls, j, stretch)
        or are_one_wall(result, moved(i, first, end), moved(j, first, end))
          == are_one_wall(walls, i, j)
    }
  }

  (from, to) = extent(walls, stretch)
  var left = walls[..from] + walls[to..]
  if from > 0 { left[from - 1].is_closed = true }
  left
}
