import shading
import ./figure { Figure }
import ./experiment { Plan }
import ./lattice { Lattice, Pose, Turn, origin }
import ./samples { Doodle, lone_seed, toothpicks }
import ./scenes { Scene }
import ./world { World }

test "a wall for toothpicks is one point thick" {
  found = points(Piece.of_walks(:square, "1 3"), Point { x: 4, y: -1 }, Point { x: 4, y: 1 })
  expect found == Set.of([Point { x: 4, y: -1 }, Point { x: 4, y: 0 }, Point { x: 4, y: 1 }])
}

type Slant = i32 where -20 <= it <= 20

test "no piece grows through a wall, at any slant" (
  lattice: Lattice,
  walks: [[Turn; 3]; 3],
  slant: Slant,
) {
  piece = Piece.of_walks(lattice, walks.map(walk => "{walk[0]}{walk[1]}{walk[2]}").join(" "))
  var figure = Figure(piece, 400)
  figure.build_wall(points(piece, Point { x: 6 - slant, y: -30 }, Point { x: 6 + slant, y: 30 }))
  figure.plant(Pose { at: origin, turn: 0 })
  for _ in 0..9 { _ = figure.grow() }
  expect figure.laid.all(laid => (laid.pose.at.x - 6) * 30 < laid.pose.at.y * slant)
}

test "a segment stands on each point that's within its thickness, and on no other" (
  doodle: Doodle,
  from: (Slant, Slant),
  to: (Slant, Slant),
) {
  (piece, lattice) = (doodle.piece(), doodle.lattice)
  (start, end) = (Point { x: from.0, y: from.1 }, Point { x: to.0, y: to.1 })
  var near = Set<Point>()
  for x in -24..=24 {
    for y in -24..=24 {
      point = Point { x: i32(x), y: i32(y) }
      distance = plane.distance_to_segment(
        plane.position(lattice, point),
        plane.position(lattice, start),
        plane.position(lattice, end),
      )
      if distance <= radius(piece) { near.add(point) }
    }
  }

  expect points(piece, start, end) == near
}

// ## Walls as a hand draws them

// This is positive on one side of the line through `from` and `to`, and negative on the other.
fn side(from: Point, to: Point, point: Point) -> Int {
  (along, out) = (to.minus(from), point.minus(from))
  Int(along.x) * out.y - Int(along.y) * out.x
}

// Passing through a bend counts, as crossing both of the segments that meet there.
fn crosses(root: Point, tip: Point, from: Point, to: Point) -> Bool {
  side(from, to, root) * side(from, to, tip) < 0
    and side(root, tip, from) * side(root, tip, to) <= 0
}

// No piece has its root on a wall, not even a seed, or reaches out of a wall's far side.
fn expect_held(world: World) {
  (plan, figure) = (world.experiment.plan, world.experiment.figure)
  for laid in figure.laid {
    expect not figure.walls.has(laid.pose.at)
    for own in plan.piece.points {
      tip = plan.piece.lattice.place(laid.pose, own)
      expect figure.walls.has(tip)
        or not plan.walls.any(one => crosses(laid.pose.at, tip, one.from, one.to))
    }
  }
}

fn grow(edit world: World, generations: Int) {
  for _ in 0..generations { world.step() }
}

type Start = i32 where -8 <= it <= 8
type Nudge = i32 where -3 <= it <= 3
type Few = Int where 0 <= it <= 8

test "no piece grows through a bent wall that's drawn over the lace, and nor does the next piece" (
  doodle: Doodle,
  next: Doodle,
  head_start: Few,
  start: (Start, Start),
  segments: [(Nudge, Nudge, Bool); 9],
) {
  set_time_limit(2m)
  var world = World(lone_seed(doodle.piece(), 300)), from = Point { x: start.0, y: start.1 }
  grow(edit world, head_start)

  // The figure goes on growing while the wall is drawn.
  for (x, y, grows) in segments {
    to = from.plus(Point { x, y })
    world.build_wall(from, to)
    if grows { world.step() }
    from = to
  }

  world.heed_walls()
  expect_held(world)
  grow(edit world, 8)
  expect_held(world)

  world.replace(Plan { ..world.experiment.plan, piece: next.piece_on(doodle.lattice) }, 0)
  grow(edit world, 10)
  expect_held(world)
}

// A ring round the origin, with a corner in each direction at its own distance.
fn draw_ring(edit world: World, distances: [i32]) {
  lattice = world.experiment.plan.piece.lattice
  corners =
    List.filled_by(lattice.ways, turn => lattice.rotate(Point { x: distances[turn], y: 0 }, turn))
  for turn, corner in corners { world.build_wall(corner, corners[(turn + 1) % corners.size]) }
  world.heed_walls()
}

type Distance = i32 where 5 <= it <= 9

// This doesn't ask where the wall stands, or how a piece might cross it.
test "a figure that's ringed by a wall stays inside, with a short piece and then a longer one" (
  doodle: Doodle,
  head_start: Few,
  distances: [Distance; 6],
) {
  set_time_limit(2m)
  lattice = doodle.lattice
  short = Piece.of_walks(lattice, if lattice == :square { "1 3" } else { "0 2 4" })
  var world = World(lone_seed(short, 3000))
  grow(edit world, head_start * 3)
  draw_ring(edit world, distances)
  for piece in [world.experiment.plan.piece, doodle.piece()] {
    if piece != world.experiment.plan.piece {
      world.replace(Plan { ..world.experiment.plan, piece }, 0)
    }

    while world.experiment.status() == :growing { world.step() }
    expect world.experiment.status() == :no_free_ends and world.experiment.generation() > 0
    expect world.experiment.figure.laid.all(
      laid => plane.position(lattice, laid.pose.at).length() < 9
    )
  }
}

test "a wall over a seed goes back further if it has to stop an earlier piece" {
  var world = World(toothpicks(1000))
  grow(edit world, 20)
  expect world.plant(shading.vec2(80, 0))
  grow(edit world, 10)

  // The corner piece at (5, 5) is laid in generation 11.
  world.build_wall(Point { x: 0, y: 80 }, Point { x: 5, y: 80 })
  world.build_wall(Point { x: 5, y: 80 }, Point { x: 5, y: 5 })
  world.heed_walls()
  expect world.experiment.generation() == 10 and world.experiment.plan.seeds.size == 1
}

// ## Whole walls

fn segment(from: i32, to: i32) -> Segment {
  Segment { from: Point { x: from, y: 0 }, to: Point { x: to, y: 0 } }
}

fn ends(walls: [Segment]) -> List<(Point, Point)> { walls.map(one => (one.from, one.to)) }

test "Garden has seven walls" {
  walls = Scene.garden.plan().walls
  expect Set.of(List.filled_by(walls.size, k => extent(walls, k))).size == 7
}

test "a wall goes on only from the end of the segment just before it" {
  walls = [segment(0, 0), segment(0, 1), segment(1, 2), segment(3, 2), segment(3, 4), segment(2, 5)]
  expect List.filled_by(6, k => extent(walls, k))
    == [(0, 3), (0, 3), (0, 3), (3, 4), (4, 5), (5, 6)]
}

test "two walls stay apart when the one that was drawn between them is erased" {
  left = without_wall([segment(0, 1), segment(7, 8), segment(1, 2)], 1)
  expect ends(without_wall(left, 0)) == ends([segment(1, 2)])
  expect ends(without_wall(left, 1)) == ends([segment(0, 1)])
}

// So few points make segments meet often.
type Spot = i32 where 0 <= it <= 2

// The slow model numbers each wall as it's drawn, and never looks at where the old ones lie.
test "whatever is drawn and erased, each click takes just the wall that was drawn there" (
  moves: [(Spot, Spot, u8?); 14],
) {
  var walls = List<Segment>(), numbered = List<(Int, Segment)>(), latest: (Int, Point)? = none
  for turn, (from, to, click) in moves {
    if click is some(k) and k % 2 == 0 and not walls.is_empty() {
      picked = k / 2 % walls.size
      erased = numbered[picked].0
      walls = without_wall(walls, picked)
      numbered.retain(((number, _)) => number != erased)
    } else {
      drawn = segment(from, to)
      number = if latest is some((before, end)) and end == drawn.from { before } else { turn }
      walls.push(drawn)
      numbered.push((number, drawn))
      latest = (number, drawn.to)
    }

    expect ends(walls) == ends(numbered.map(((_, one)) => one))
  }
}
