import shading { vec2 }
import ./lattice { Point }
import ./scenes { Scene }

fn stretch(from: i32, to: i32) -> Wall {
  Wall { from: Point { x: from, y: 0 }, to: Point { x: to, y: 0 } }
}

fn ends(walls: [Wall]) -> List<(Point, Point)> { walls.map(one => (one.from, one.to)) }

// ## Aiming

// It runs from 40 sticks up to 40 down, this far to the right. For toothpicks, its edges are 0.76
// from that line.
fn upright(right: i32) -> Wall {
  Wall { from: Point { x: 40, y: right }, to: Point { x: -40, y: right } }
}

fn toothpick_with(walls: List<Wall>) -> Plan { Plan { ..Scene.toothpick.plan(), walls } }

test "a click has to be within 12 pixels of the wall's edge, at any zoom" {
  (plan, scale) = (toothpick_with([upright(10)]), F32(each(0.05, 1.0, 70.0, 160.0)))
  clicks: List<(F32, Size?)> = [(0, 0), (11.9, 0), (12.1, none)]
  for (pixels, expected) in clicks {
    away = 0.76 + pixels / scale
    for at in [vec2(10 + away, 30), vec2(10 - away, 0), vec2(10, 40 + away), vec2(10, -40 - away)] {
      expect stretch_near(plan, at, scale) == expected
    }
  }

  expect stretch_near(toothpick_with([]), vec2(10, 0), scale) is none
}

test "the nearest wall is picked, or the later of two that are as near" {
  for (earlier, later) in [(upright(10), upright(20)), (upright(20), upright(10))] {
    picked = [F32(14.9), 15, 15.1].map(
      right => [earlier, later][
        stretch_near(toothpick_with([earlier, later]), vec2(right, 0), 1)
          else panic("both are near")
      ]
    )
    expect picked == [upright(10), later, upright(20)]
  }
}

test "a click that's on two walls where they cross picks the later" {
  across = Wall { from: Point { x: 0, y: -40 }, to: Point { x: 0, y: 40 } }
  for walls in [[across, upright(10)], [upright(10), across]] {
    expect stretch_near(toothpick_with(walls), vec2(10.1, 0.5), 70) == 1
  }
}

type Near = i32 where -60 <= it <= 60

test "rounding doesn't choose between a slanting wall and the same one drawn backward" (
  from: (Near, Near),
  to: (Near, Near),
) {
  plan = Scene.garden.plan()
  (start, end) = (Point { x: from.0, y: from.1 }, Point { x: to.0, y: to.1 })
  walls: List<Wall> = [Wall { from: start, to: end }, Wall { from: end, to: start }]
  on_wall = plane.position(:triangular, start).mix(plane.position(:triangular, end), 0.37)
  expect stretch_near(Plan { ..plan, walls }, on_wall + vec2(1.3, 1.7), 5) == 1
}

// ## Whole walls

test "Garden has seven walls" {
  walls = Scene.garden.plan().walls
  expect Set.of(List.filled_by(walls.size, k => extent(walls, k))).size == 7
}

test "a wall goes on only from the end of the stretch just before it" {
  walls = [stretch(0, 0), stretch(0, 1), stretch(1, 2), stretch(3, 2), stretch(3, 4), stretch(2, 5)]
  expect List.filled_by(6, k => extent(walls, k))
    == [(0, 3), (0, 3), (0, 3), (3, 4), (4, 5), (5, 6)]
}

test "two walls stay apart when the one that was drawn between them is erased" {
  left = without_wall([stretch(0, 1), stretch(7, 8), stretch(1, 2)], 1)
  expect ends(without_wall(left, 0)) == ends([stretch(1, 2)])
  expect ends(without_wall(left, 1)) == ends([stretch(0, 1)])
}

// So few points make stretches meet often.
type Spot = i32 where 0 <= it <= 2

// The slow model numbers each wall as it's drawn, and never looks at where the old ones lie.
test "whatever is drawn and erased, each click takes just the wall that was drawn there" (
  moves: [(Spot, Spot, u8?); 14],
) {
  var walls = List<Wall>(), numbered = List<(Int, Wall)>(), latest: (Int, Point)? = none
  for turn, (from, to, click) in moves {
    if click is some(k) and k % 2 == 0 and not walls.is_empty() {
      picked = k / 2 % walls.size
      erased = numbered[picked].0
      walls = without_wall(walls, picked)
      numbered.retain(((number, _)) => number != erased)
    } else {
      drawn = stretch(from, to)
      number = if latest is some((before, end)) and end == drawn.from { before } else { turn }
      walls.push(drawn)
      numbered.push((number, drawn))
      latest = (number, drawn.to)
    }

    expect ends(walls) == ends(numbered.map(((_, one)) => one))
  }
}
