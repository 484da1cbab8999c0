// Which wall a click of the Erase tool is on.
import shading { Vec2 }
import ./experiment { Plan }
import ./plane
import ./wall

// These are in pixels. Gaps that differ by no more than `rounding` are as near as each other.
const reach: F32 = 12
const rounding: F32 = 0.01

// The segment that a click at this place picks, at a scale of so many pixels to a stick.
pub fn segment_near(plan: Plan, at: Vec2, scale: F32) -> Size? {
  claim if result is some(segment) { segment < plan.walls.size }

  (lattice, radius) = (plan.piece.lattice, wall.radius(plan.piece))
  nearest(plan.walls.map(one => {
    (from, to) = (plane.position(lattice, one.from), plane.position(lattice, one.to))
    max(plane.distance_to_segment(at, from, to) - radius, 0) * scale
  }))
}

// The last of the smallest gaps that are within reach.
fn nearest(gaps: [F32]) -> Size? {
  spec are_numbers = every gap in gaps { gap >= 0 }
  claim if are_numbers {
    (result is none) == every gap in gaps { gap > 12 }
  }

  claim if are_numbers and result is some(picked) {
    gaps[picked] <= 12 and every i, gap in gaps {
      gaps[picked] <= gap + 0.01 and (i <= picked or gap > gaps[picked])
    }
  }

  least = try gaps.min()
  gaps.find_last_where(gap => gap <= reach and gap <= least + rounding)
}
