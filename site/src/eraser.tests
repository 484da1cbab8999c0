import shading { vec2 }
import ./lattice { Point }
import ./scenes { Scene }
import ./wall { Segment }

// It runs from 40 sticks up to 40 down, this far to the right. For toothpicks, its edges are 0.76
// from that line.
fn upright(right: i32) -> Segment {
  Segment { from: Point { x: 40, y: right }, to: Point { x: -40, y: right } }
}

fn toothpick_with(walls: List<Segment>) -> Plan { Plan { ..Scene.toothpick.plan(), walls } }

test "a click has to be within 12 pixels of the wall's edge, at any zoom" {
  (plan, scale) = (toothpick_with([upright(10)]), F32(each(0.05, 1.0, 70.0, 160.0)))
  clicks: List<(F32, Size?)> = [(0, 0), (11.9, 0), (12.1, none)]
  for (pixels, expected) in clicks {
    away = 0.76 + pixels / scale
    for at in [vec2(10 + away, 30), vec2(10 - away, 0), vec2(10, 40 + away), vec2(10, -40 - away)] {
      expect segment_near(plan, at, scale) == expected
    }
  }

  expect segment_near(toothpick_with([]), vec2(10, 0), scale) is none
}

test "the nearest wall is picked, or the later of two that are as near" {
  for (earlier, later) in [(upright(10), upright(20)), (upright(20), upright(10))] {
    picked = [F32(14.9), 15, 15.1].map(
      right => [earlier, later][
        segment_near(toothpick_with([earlier, later]), vec2(right, 0), 1)
          else panic("both are near")
      ]
    )
    expect picked == [upright(10), later, upright(20)]
  }
}

test "a click that's on two walls where they cross picks the later" {
  across = Segment { from: Point { x: 0, y: -40 }, to: Point { x: 0, y: 40 } }
  for walls in [[across, upright(10)], [upright(10), across]] {
    expect segment_near(toothpick_with(walls), vec2(10.1, 0.5), 70) == 1
  }
}

type Near = i32 where -60 <= it <= 60

test "rounding doesn't choose between a slanting wall and the same one drawn backward" (
  from: (Near, Near),
  to: (Near, Near),
) {
  plan = Scene.garden.plan()
  (start, end) = (Point { x: from.0, y: from.1 }, Point { x: to.0, y: to.1 })
  walls: List<Segment> = [Segment { from: start, to: end }, Segment { from: end, to: start }]
  on_wall = plane.position(:triangular, start).mix(plane.position(:triangular, end), 0.37)
  expect segment_near(Plan { ..plan, walls }, on_wall + vec2(1.3, 1.7), 5) == 1
}
