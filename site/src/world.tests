import ./experiment { Seed }
import ./lattice { Pose, origin }
import ./piece { Piece }

fn toothpicks(supply: Size = 100_000) -> World {
  seeds: List<Seed> = [Seed { pose: Pose { at: origin, turn: 0 } }]
  World(Plan { piece: Piece.of_walks(:square, "1 3"), seeds, supply })
}

fn run_for(edit world: World, seconds: Int, frames_per_second: Int = 10) {
  for _ in 0..seconds * frames_per_second { world.pass_time(1 / F32(frames_per_second)) }
}

test "the pace of growth doesn't depend on the frame rate" {
  var smooth = toothpicks(), jerky = toothpicks()
  run_for(edit smooth, 10, frames_per_second: 120)
  run_for(edit jerky, 10)
  expect smooth.experiment.generation() == 27 and jerky.experiment.generation() == 27
}

test "nothing is laid while it's paused, except by a step" {
  var world = toothpicks()
  world.pass_time(5, pace: 0)
  world.step()
  world.pass_time(5, pace: 0)
  expect world.experiment.generation() == 1 and world.unfolded == 1
}
