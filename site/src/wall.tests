import shading
import ./figure { Figure }
import ./experiment { Plan, Seed }
import ./lattice { Lattice, Pose, Turn, origin }
import ./samples { Doodle }
import ./world { World }

test "a wall for toothpicks is one point thick" {
  found = points(Piece.of_walks(:square, "1 3"), Point { x: 4, y: -1 }, Point { x: 4, y: 1 })
  expect found == Set.of([Point { x: 4, y: -1 }, Point { x: 4, y: 0 }, Point { x: 4, y: 1 }])
}

type Slant = i32 where -20 <= it <= 20

test "no piece grows through a wall, at any slant" (
  lattice: Lattice,
  walks: [[Turn; 3]; 3],
  slant: Slant,
) {
  piece = Piece.of_walks(lattice, walks.map(walk => "{walk[0]}{walk[1]}{walk[2]}").join(" "))
  var figure = Figure(piece, 400)
  figure.build_wall(points(piece, Point { x: 6 - slant, y: -30 }, Point { x: 6 + slant, y: 30 }))
  figure.plant(Pose { at: origin, turn: 0 })
  for _ in 0..9 { _ = figure.grow() }
  expect figure.laid.all(laid => (laid.pose.at.x - 6) * 30 < laid.pose.at.y * slant)
}

test "a stretch stands on each point that's within its thickness, and on no other" (
  doodle: Doodle,
  from: (Slant, Slant),
  to: (Slant, Slant),
) {
  (piece, lattice) = (doodle.piece(), doodle.lattice)
  (start, end) = (Point { x: from.0, y: from.1 }, Point { x: to.0, y: to.1 })
  var near = Set<Point>()
  for x in -24..=24 {
    for y in -24..=24 {
      point = Point { x: i32(x), y: i32(y) }
      distance = plane.distance_to_segment(
        plane.position(lattice, point),
        plane.position(lattice, start),
        plane.position(lattice, end),
      )
      if distance <= radius(piece) { near.add(point) }
    }
  }

  expect points(piece, start, end) == near
}

// ## Walls as a hand draws them

// This is positive on one side of the line through `from` and `to`, and negative on the other.
fn side(from: Point, to: Point, point: Point) -> Int {
  (along, out) = (to.minus(from), point.minus(from))
  Int(along.x) * out.y - Int(along.y) * out.x
}

// Passing through a bend counts, as crossing both of the stretches that meet there.
fn crosses(root: Point, tip: Point, from: Point, to: Point) -> Bool {
  side(from, to, root) * side(from, to, tip) < 0
    and side(root, tip, from) * side(root, tip, to) <= 0
}

// No piece has its root on a wall, not even a seed, or reaches out of a wall's far side.
fn expect_held(world: World) {
  (plan, figure) = (world.experiment.plan, world.experiment.figure)
  for laid in figure.laid {
    expect not figure.walls.has(laid.pose.at)
    for own in plan.piece.points {
      tip = plan.piece.lattice.place(laid.pose, own)
      expect figure.walls.has(tip)
        or not plan.walls.any(one => crosses(laid.pose.at, tip, one.from, one.to))
    }
  }
}

fn grow(edit world: World, generations: Int) {
  for _ in 0..generations { world.step() }
}

fn lone_seed(piece: Piece, supply: Size) -> World {
  World(Plan { piece, seeds: [Seed { pose: Pose { at: origin, turn: 0 } }], supply })
}

type Start = i32 where -8 <= it <= 8
type Nudge = i32 where -3 <= it <= 3
type Few = Int where 0 <= it <= 8

test "no piece grows through a bent wall that's drawn over the lace, and nor does the next piece" (
  doodle: Doodle,
  next: Doodle,
  head_start: Few,
  start: (Start, Start),
  stretches: [(Nudge, Nudge, Bool); 9],
) {
  set_time_limit(2m)
  var world = lone_seed(doodle.piece(), 300), from = Point { x: start.0, y: start.1 }
  grow(edit world, head_start)

  // The figure goes on growing while the wall is drawn.
  for (x, y, grows) in stretches {
    to = from.plus(Point { x, y })
    world.build_wall(from, to)
    if grows { world.step() }
    from = to
  }

  world.heed_walls()
  expect_held(world)
  grow(edit world, 8)
  expect_held(world)

  world.replace(Plan { ..world.experiment.plan, piece: next.piece_on(doodle.lattice) }, 0)
  grow(edit world, 10)
  expect_held(world)
}

// A ring round the origin, with a corner in each direction at its own distance.
fn draw_ring(edit world: World, distances: [i32]) {
  lattice = world.experiment.plan.piece.lattice
  corners =
    List.filled_by(lattice.ways, turn => lattice.rotate(Point { x: distances[turn], y: 0 }, turn))
  for turn, corner in corners { world.build_wall(corner, corners[(turn + 1) % corners.size]) }
  world.heed_walls()
}

type Distance = i32 where 5 <= it <= 9

// This doesn't ask where the wall stands, or how a piece might cross it.
test "a figure that's ringed by a wall stays inside, with a short piece and then a longer one" (
  doodle: Doodle,
  head_start: Few,
  distances: [Distance; 6],
) {
  set_time_limit(2m)
  lattice = doodle.lattice
  var world =
    lone_seed(Piece.of_walks(lattice, if lattice == :square { "1 3" } else { "0 2 4" }), 3000)
  grow(edit world, head_start * 3)
  draw_ring(edit world, distances)
  for piece in [world.experiment.plan.piece, doodle.piece()] {
    if piece != world.experiment.plan.piece {
      world.replace(Plan { ..world.experiment.plan, piece }, 0)
    }

    while world.experiment.status() == :growing { world.step() }
    expect world.experiment.status() == :no_free_ends and world.experiment.generation() > 0
    expect world.experiment.figure.laid.all(
      laid => plane.position(lattice, laid.pose.at).length() < 9
    )
  }
}

test "a wall over a seed goes back further if it has to stop an earlier piece" {
  var world = lone_seed(Piece.of_walks(:square, "1 3"), 1000)
  grow(edit world, 20)
  expect world.plant(shading.vec2(80, 0))
  grow(edit world, 10)

  // The corner piece at (5, 5) is laid in generation 11.
  world.build_wall(Point { x: 0, y: 80 }, Point { x: 5, y: 80 })
  world.build_wall(Point { x: 5, y: 80 }, Point { x: 5, y: 5 })
  world.heed_walls()
  expect world.experiment.generation() == 10 and world.experiment.plan.seeds.size == 1
}
