import ./lattice { Point }
import ./scenes { Scene }

fn stretch(from: i32, to: i32) -> Wall {
  Wall { from: Point { x: from, y: 0 }, to: Point { x: to, y: 0 } }
}

fn ends(walls: [Wall]) -> List<(Point, Point)> { walls.map(one => (one.from, one.to)) }

test "Garden has seven walls" {
  walls = Scene.garden.plan().walls
  expect Set.of(List.filled_by(walls.size, k => extent(walls, k))).size == 7
}

test "a wall goes on only from the end of the stretch just before it" {
  walls = [stretch(0, 0), stretch(0, 1), stretch(1, 2), stretch(3, 2), stretch(3, 4), stretch(2, 5)]
  expect List.filled_by(6, k => extent(walls, k))
    == [(0, 3), (0, 3), (0, 3), (3, 4), (4, 5), (5, 6)]
}

test "two walls stay apart when the one that was drawn between them is erased" {
  left = without_wall([stretch(0, 1), stretch(7, 8), stretch(1, 2)], 1)
  expect ends(without_wall(left, 0)) == ends([stretch(1, 2)])
  expect ends(without_wall(left, 1)) == ends([stretch(0, 1)])
}

// So few points make stretches meet often.
type Spot = i32 where 0 <= it <= 2

// The slow model numbers each wall as it's drawn, and never looks at where the old ones lie.
test "whatever is drawn and erased, each click takes just the wall that was drawn there" (
  moves: [(Spot, Spot, u8?); 14],
) {
  var walls = List<Wall>(), numbered = List<(Int, Wall)>(), latest: (Int, Point)? = none
  for turn, (from, to, click) in moves {
    if click is some(k) and k % 2 == 0 and not walls.is_empty() {
      picked = k / 2 % walls.size
      erased = numbered[picked].0
      walls = without_wall(walls, picked)
      numbered.retain(((number, _)) => number != erased)
    } else {
      drawn = stretch(from, to)
      number = if latest is some((before, end)) and end == drawn.from { before } else { turn }
      walls.push(drawn)
      numbered.push((number, drawn))
      latest = (number, drawn.to)
    }

    expect ends(walls) == ends(numbered.map(((_, one)) => one))
  }
}
