import ./lattice { Pose }
import ./moves { Move, make }
import ./piece { Piece }
import ./recipe { Recipe }
import ./samples { Doodle, expect_same_experiment, expect_same_figure, lone_seed, toothpicks }

fn run_for(edit world: World, seconds: Int, frames_per_second: Int = 10) {
  for _ in 0..seconds * frames_per_second { world.pass_time(1 / F32(frames_per_second)) }
}

test "the pace of growth doesn't depend on the frame rate" {
  var smooth = World(toothpicks()), jerky = World(toothpicks())
  run_for(edit smooth, 10, frames_per_second: 120)
  run_for(edit jerky, 10)
  expect smooth.experiment.generation() == 27 and jerky.experiment.generation() == 27
}

test "nothing is laid while it's paused, except by a step" {
  var world = World(toothpicks())
  world.pass_time(5, pace: 0)
  world.step()
  world.pass_time(5, pace: 0)
  expect world.experiment.generation() == 1 and world.unfolded == 1
}

fn grown(generation: Size, supply: Size = 100_000) -> World {
  var world = World(toothpicks(supply))
  world.rewind(generation)
  world
}

test "a seed in the open joins the next generation, as another family" {
  var world = grown(8)
  expect world.plant(shading.vec2(20.2, -9.9))
  world.step()
  expect world.experiment.generation() == 9 and world.lineage.populations.get(2) == 1
  expect world.experiment.figure.laid.last()?.pose.at == Point { x: 10, y: 20 }
}

test "a seed that's too late takes the figure back" {
  // The corner's first piece to come that near is at (18, 19), in generation 38.
  var overgrown = grown(64)
  expect overgrown.plant(shading.vec2(20, 20)) and overgrown.experiment.generation() == 19

  var finished = grown(8, supply: 43)
  expect finished.plant(shading.vec2(20, 20)) and finished.experiment.generation() == 4
}

test "a seed is refused on a wall or on another seed, and nothing changes" {
  var world = grown(8)
  world.build_wall(Point { x: 0, y: 20 }, Point { x: 5, y: 20 })
  expect not world.plant(shading.vec2(20, -3)) and not world.plant(shading.vec2(1, 0))
  expect world.experiment.generation() == 8 and world.experiment.plan.seeds.size == 1
}

test "a double click plants one seed, even if that's laid between the clicks" {
  var world = grown(20)
  expect world.plant(shading.vec2(30, 0))
  world.step()
  expect not world.plant(shading.vec2(30, 0)) and world.experiment.generation() == 21
}

test "a wall across the lace takes the figure back to before it got there" {
  var world = grown(30)
  world.build_wall(Point { x: -40, y: 30 }, Point { x: 40, y: 30 })
  world.heed_walls()
  expect world.experiment.generation() == 30

  world.build_wall(Point { x: -40, y: 5 }, Point { x: 40, y: 5 })
  world.heed_walls()
  expect world.experiment.generation() == 9
  for _ in 0..30 { world.step() }
  expect world.experiment.figure.laid.all(laid => laid.pose.at.y < 5)
}

// ## Erasing

// Without the wall, the first piece that has its root on it is laid in generation 10.
fn walled_in(generation: Size, supply: Size = 100_000) -> World {
  var world = grown(4, supply)
  world.build_wall(Point { x: -40, y: 5 }, Point { x: 40, y: 5 })
  world.rewind(generation)
  world
}

test "erasing a wall goes back only if it has stopped a piece, and then to just before it did" {
  (from, to) = each((4, 4), (9, 9), (10, 9), (30, 9))
  var world = walled_in(from)
  world.erase_wall(0)
  expect_same_experiment(world, grown(to))
}

test "erasing a wall goes back if the box couldn't have held the generation without it" {
  // Generation 10 takes 6 pieces with the wall and 8 without it, and there are 47 before it.
  var world = walled_in(10, supply: 53)
  expect world.experiment.generation() == 10
  world.erase_wall(0)
  expect_same_experiment(world, grown(9, supply: 53))
  expect world.experiment.status() == :short_of_pieces
}

test "a later wall still stops what an erased one was keeping from it" {
  var world = walled_in(30)
  world.build_wall(Point { x: -40, y: 8 }, Point { x: 40, y: 8 })
  world.erase_wall(0)
  while world.experiment.generation() < 30 { world.step() }
  expect world.experiment.figure.laid.map(laid => laid.pose.at.y).max() == 7
}

test "erasing a wall leaves the figure alone if a later one stands in the same place" {
  var world = walled_in(30)
  world.build_wall(Point { x: -40, y: 5 }, Point { x: 40, y: 5 })
  before = copy world
  world.erase_wall(0)
  expect_same_figure(world, before)
  expect world.experiment.plan.walls.size == 1
}

test "a seed that a wall only thickened over is laid once the wall is erased" {
  var world = grown(8)
  world.build_wall(Point { x: 0, y: -1 }, Point { x: 0, y: -1 })
  world.replace(Plan { ..world.experiment.plan, piece: Piece.of_walks(:square, "11 33") }, 0)
  expect world.experiment.status() == :no_free_ends
  world.erase_wall(0)
  world.step()
  expect world.experiment.figure.births == [1]
}

// ## Going back

// Lone toothpicks number 55 after 10 generations, 207 after 20 and 571 after 30.
test "a rival has as long to grow however far the figure goes back" {
  var world = grown(20)
  expect world.plant(shading.vec2(80, 0))
  for back_to in [20, 25, 10, 20, 0] {
    world.rewind(back_to)
    while world.experiment.generation() < 30 { world.step() }
    expect world.experiment.figure.laid.size == 571 + 55
  }
}

test "the camera keeps a seed that's still to come in view" {
  var world = grown(20)
  expect world.plant(shading.vec2(80, 0))
  world.rewind(10)
  world.aim_camera(10)
  expect world.camera.place_under(0.0, 0.0).x < -5 and world.camera.place_under(800.0, 0.0).x > 80
}

test "going back to when a seed was planted moves the camera no more than planting it did" {
  var planted = grown(20)
  expect planted.plant(shading.vec2(80, 0))
  var back = copy planted
  back.rewind(20)
  planted.aim_camera(10)
  back.aim_camera(10)
  expect back.camera == planted.camera and back.camera.place_under(800.0, 0.0).x < 80
}

test "a seed or a wall that comes too late leaves a later rival in its own generation" {
  var world = grown(20)
  expect world.plant(shading.vec2(80, 0))
  if each(true, false) {
    expect world.plant(shading.vec2(5, 5))
  } else {
    world.build_wall(Point { x: 5, y: 5 }, Point { x: 5, y: 5 })
    world.heed_walls()
  }

  expect world.experiment.generation() <= 10
  while world.experiment.generation() < 30 { world.step() }
  expect world.experiment.figure.first_generation_with(laid => laid.pose.at.y == 80) == 21
}

test "a wall that covers the last free ends moves no seed if going back frees others" {
  var world = grown(20)
  expect world.plant(shading.vec2(80, 0))
  world.rewind(2)
  for (x, y) in [(1, 1), (1, -1), (-1, 1), (-1, -1), (0, 1)] {
    post = Point { x: i32(x), y: i32(y) }
    world.build_wall(post, post)
  }

  world.heed_walls()
  expect world.experiment.generation() == 1 and world.experiment.plan.seeds[1].after == 20
}

type Tried = Move
  where it is :grow
    | :add_pieces(_)
    | :plant(_, _)
    | :wall(_, _, _, _)
    | :erase(_)
    | :go_back(0..=3)
    | :change_piece

// The generations that stay are as they were laid. But a wall that was up from the very start may
// have kept a symmetry from being named, so `past` is brought up to date.
fn expect_erased(world: World, before: Plan, edit past: List<World>, segment: Size) {
  first = wall.extent(before.walls, segment).0
  expect world.experiment.plan.seeds == before.seeds and world.has_heeded_walls()
  for generation in 0..=world.experiment.generation() {
    var back = copy world
    back.rewind(generation)
    then = replace(edit past[generation], back)
    expect back.experiment.figure.laid == then.experiment.figure.laid
    expect back.lineage == then.lineage and back.experiment.skyline == then.experiment.skyline
    expect back.experiment.balance == then.experiment.balance or before.walls[first].after == 0
  }
}

// Grows the world, and then makes the moves. Returns it as each generation was laid, with the empty
// table first.
fn played(edit world: World, moves: [Tried], pieces: [Piece; 2]) -> List<World> {
  var past: List<World> = [world], script: List<Tried> = [:grow]
  script.extend(moves)
  for move in script {
    before = copy world
    plan = before.experiment.plan
    other = pieces[if plan.piece == pieces[0] { 1 } else { 0 }]

    // Growing is left to the loop below, which notes each generation.
    if move != :grow and not make(edit world, move, other) { expect_same_experiment(before, world) }
    if move is :erase(k) and not plan.walls.is_empty() {
      expect_erased(world, plan, edit past, k % plan.walls.size)
    }

    // This is how Undo comes back to a moment, which may have seeds waiting.
    var undone = copy world
    undone.replace(Recipe.of(world.experiment).plan(), world.experiment.generation())
    expect_same_experiment(world, undone)

    past.truncate(world.experiment.generation() + 1)
    for _ in 0..if move == :grow { 3 } else { 1 } {
      world.step()
      if world.experiment.generation() == past.size { past.push(world) }
    }
  }

  past
}

test "Undo and going back show the figure as it was, and it grows on the same, whatever was done" (
  doodle: Doodle,
  other: Doodle,
  moves: [Tried; 7],
  supply: u8,
) {
  set_time_limit(3m)
  pieces = [doodle.piece(), other.piece_on(doodle.lattice)]
  var world = World(lone_seed(pieces[0], 20 + Size(supply)))
  past = played(edit world, moves, pieces)
  plan = world.experiment.plan
  for generation, then in past {
    var back = copy world
    back.rewind(generation)
    expect back.experiment.figure.laid == then.experiment.figure.laid
      and back.lineage == then.lineage
    expect back.experiment.skyline == then.experiment.skyline
    expect back.experiment.balance == then.experiment.balance
    expect back.experiment.figure.box == plan.supply - then.experiment.figure.laid.size

    // Growing on gives the same figure too. Only the walls have been brought forward.
    for _ in generation..world.experiment.generation() { back.step() }
    expect_same_figure(world, back)
    expect back.experiment.plan == Plan { ..plan, walls: back.experiment.plan.walls }

    // A wall that's brought to the very start can keep a symmetry from ever being named.
    if generation > 0 or plan.walls.all(one => one.after == 0) {
      expect back.experiment.balance == world.experiment.balance
    }
  }
}

test "a seed that's buried under a wall leaves room for another beside it" {
  var world = grown(8)
  world.build_wall(Point { x: 0, y: -1 }, Point { x: 0, y: -1 })
  world.replace(Plan { ..world.experiment.plan, piece: Piece.of_walks(:square, "11 33") }, 0)
  expect world.experiment.status() == :no_free_ends and world.plant(shading.vec2(2, 0))
}

type Close = i32 where -4 <= it <= 4

test "a seed is refused just when a wall is in its way, or a seed that no wall has taken" (
  doodle: Doodle,
  moves: [(Close, Close, Bool, Bool); 8],
) {
  piece = doodle.piece()
  var world = World(Plan { piece, seeds: [], supply: 60 }), seeds = List<Point>()
  for (x, y, grows, is_walled_over) in moves {
    (point, figure) = (Point { x, y }, world.experiment.figure)
    at = plane.position(piece.lattice, point)
    seeds.retain(seed => not figure.walls.has(seed))
    is_clear = not figure.walls.has(point)
      and seeds.all(
        seed => (plane.position(piece.lattice, seed) - at).length() >= plane.reach(piece) + 1.5
      )
    expect world.plant(at) == is_clear

    if is_clear { seeds.push(point) }
    if grows { world.step() }
    if is_walled_over {
      world.build_wall(point, point)
      world.heed_walls()
    }
  }
}

// ## Families

// Follows a piece's parents back to its seed.
fn root_of(world: World, number: Size) -> Pose {
  laid = world.experiment.figure.laid[number]
  if laid.parent is some(parent) { root_of(world, parent) } else { laid.pose }
}

test "each planted seed has a count of just what grew from it" (doodle: Doodle, moves: [Tried; 5]) {
  set_time_limit(3m)
  piece = doodle.piece()
  var world = World(Plan { piece, seeds: [], supply: 200 })
  for k in 0..8 {
    expect world.plant(plane.position(piece.lattice, Point {
      x: i32(k / 2 * 8 - 12),
      y: i32(k % 2 * 12 - 6),
    }))
  }

  _ = played(edit world, moves, [piece, piece])
  roots = List.filled_by(world.experiment.figure.laid.size, number => root_of(world, number))
  plan = world.experiment.plan
  census = world.lineage.census(plan)
  expect census == plan.seeds.map(seed => (seed.family, roots.count(root => root == seed.pose)))
  expect census.sum(((_, count)) => count) == roots.size
}
