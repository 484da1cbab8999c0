import ./experiment { Seed }
import ./lattice { Pose, origin }
import ./piece { Piece }

fn toothpicks(supply: Size = 100_000) -> World {
  seeds: List<Seed> = [Seed { pose: Pose { at: origin, turn: 0 } }]
  World(Plan { piece: Piece.of_walks(:square, "1 3"), seeds, supply })
}

fn run_for(edit world: World, seconds: Int, frames_per_second: Int = 10) {
  for _ in 0..seconds * frames_per_second { world.pass_time(1 / F32(frames_per_second)) }
}

test "the pace of growth doesn't depend on the frame rate" {
  var smooth = toothpicks(), jerky = toothpicks()
  run_for(edit smooth, 10, frames_per_second: 120)
  run_for(edit jerky, 10)
  expect smooth.experiment.generation() == 27 and jerky.experiment.generation() == 27
}

test "nothing is laid while it's paused, except by a step" {
  var world = toothpicks()
  world.pass_time(5, pace: 0)
  world.step()
  world.pass_time(5, pace: 0)
  expect world.experiment.generation() == 1 and world.unfolded == 1
}

fn grown(generation: Size, supply: Size = 100_000) -> World {
  var world = toothpicks(supply)
  world.rewind(generation)
  world
}

test "a seed in the open joins the next generation, in another dye" {
  var world = grown(8)
  expect world.plant(shading.vec2(20.2, -9.9))
  world.step()
  expect world.experiment.generation() == 9 and world.lineage.populations.get(1) == 1
  expect world.experiment.figure.laid.last()?.pose.at == Point { x: 10, y: 20 }
}

test "a seed that's too late takes the figure back" {
  // The corner's first piece to come that near is at (18, 19), in generation 38.
  var overgrown = grown(64)
  expect overgrown.plant(shading.vec2(20, 20)) and overgrown.experiment.generation() == 19

  var finished = grown(8, supply: 43)
  expect finished.plant(shading.vec2(20, 20)) and finished.experiment.generation() == 4
}

test "a seed is refused on a wall or on another seed, and nothing changes" {
  var world = grown(8)
  world.build_wall(Point { x: 0, y: 20 }, Point { x: 5, y: 20 })
  expect not world.plant(shading.vec2(20, -3)) and not world.plant(shading.vec2(1, 0))
  expect world.experiment.generation() == 8 and world.experiment.plan.seeds.size == 1
}

test "a double click plants one seed, even if that's laid between the clicks" {
  var world = grown(20)
  expect world.plant(shading.vec2(30, 0))
  world.step()
  expect not world.plant(shading.vec2(30, 0)) and world.experiment.generation() == 21
}

test "a wall across the lace takes the figure back to before it got there" {
  var world = grown(30)
  world.build_wall(Point { x: -40, y: 30 }, Point { x: 40, y: 30 })
  world.heed_walls()
  expect world.experiment.generation() == 30

  world.build_wall(Point { x: -40, y: 5 }, Point { x: 40, y: 5 })
  world.heed_walls()
  expect world.experiment.generation() == 9
  for _ in 0..30 { world.step() }
  expect world.experiment.figure.laid.all(laid => laid.pose.at.y < 5)
}
