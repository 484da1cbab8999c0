import shading
import ./lattice { Pose, origin }
import ./moves { Move, Near, make }
import ./samples { Doodle, at, expect_same_experiment }
import ./scenes { Scene }
import ./surprise
import ./world { World }

fn reopened(world: World) -> World {
  written = bytes.encode(Recipe.of(world.experiment))
  var again = World(Scene.star.plan())
  again.adopt(bytes.try_decode<Recipe>(written)?.grow() else panic("the page made it"))
  again
}

test "each figure of the gallery is grown again, and so is a surprise" {
  for plan in Scene.all.map(scene => scene.plan()) + List.filled_by(9, k => surprise.plan(k)) {
    var world = World(plan)
    world.rewind(12)
    expect_same_experiment(world, reopened(world))
  }
}

// A recipe's box has to be one that the page could fill, so there's no `add_pieces` here.
type Tried = Move
  where it is :grow
    | :refill
    | :plant(_, _)
    | :bent_wall(_, _, _, _, _)
    | :posts_on_free_ends
    | :erase(_)
    | :go_back(1..=5)
    | :change_piece

// A doodle can have more sticks than the pad allows.
fn drawn(piece: Piece) -> Piece {
  Piece(piece.lattice, piece.sticks[..min(piece.sticks.size, 12)], sketch.capped_ends(piece))
}

test "whatever was done, the experiment is the same when it's reopened, and grows on the same" (
  doodle: Doodle,
  other: Doodle,
  rival: (Near, Near),
  moves: [Tried; 7],
) {
  set_time_limit(3m)
  var world = World(scenes.alone(drawn(doodle.piece())))
  var script: List<Tried> = [:grow, :plant(rival.0, rival.1)]
  script.extend(moves)
  for move in script {
    for _ in 0..if move == :grow { 3 } else { 1 } {
      make(edit world, move, drawn(other.piece_on(doodle.lattice)))
    }

    var again = reopened(world), original = copy world
    expect_same_experiment(original, again)
    for _ in 0..3 {
      original.step()
      again.step()
    }

    expect_same_experiment(original, again)
  }
}

test "the camera takes in a seed that's the next to be laid" {
  var world = World(Scene.toothpick.plan())
  world.rewind(20)
  expect world.plant(shading.vec2(80, 0))
  var again = reopened(world)
  again.aim_camera(10)
  expect again.camera.place_under(0.0, 0.0).x < -9 and again.camera.place_under(800.0, 0.0).x > 80
}

fn with_walks(recipe: Recipe, walks: Str) -> Recipe {
  Recipe { ..recipe, sticks: Piece.of_walks(:square, walks).sticks }
}

fn with_stick(recipe: Recipe, from: Point, to: Point) -> Recipe {
  Recipe { ..recipe, sticks: recipe.sticks + [Stick { from, to }] }
}

fn with_seed(recipe: Recipe, seed: Seed) -> Recipe {
  Recipe { ..recipe, seeds: recipe.seeds + [seed] }
}

fn with_post(recipe: Recipe, post: Point, after: Size) -> Recipe {
  Recipe { ..recipe, walls: [Segment { from: post, to: post, after }] }
}

test "what the page couldn't make is refused, though something very like it isn't" {
  plain = Recipe.of(Experiment(Scene.toothpick.plan(), 4))
  (rival, stopped) =
    (scenes.seed(0, 30, 3, family: 2), Recipe { ..with_walks(plain, "0123"), generation: 1 })
  twelve = with_walks(plain, "000 111 222 333")
  ring = Recipe { ..plain, seeds: scenes.ring(:square, 9) }
  for (possible, impossible) in [
    (twelve, with_stick(twelve, at(1, 0), at(1, 1))),
    (with_walks(plain, "111"), with_walks(plain, "1111")),
    (with_stick(plain, origin, at(1, 0)), with_stick(plain, origin, at(1, 1))),
    (with_stick(plain, at(0, 1), at(1, 1)), with_stick(plain, at(2, 1), at(1, 1))),
    (plain, with_stick(plain, at(0, 1), origin)),
    (Recipe { ..plain, capped: [at(0, 1)] }, Recipe { ..plain, capped: [origin] }),
    (Recipe { ..plain, supply: 300_000 }, Recipe { ..plain, supply: 350_000 }),
    (plain, Recipe { ..plain, supply: 100_001 }),
    (plain, Recipe { ..plain, supply: 50_000 }),
    (Recipe { ..plain, first_dye: 5 }, Recipe { ..plain, first_dye: 6 }),
    (with_seed(plain, rival), with_seed(plain, scenes.seed(0, 30, 4, family: 2))),
    (plain, with_seed(plain, scenes.seed(0, 0, 1, family: 2))),
    (plain, with_seed(with_seed(plain, rival), scenes.seed(0, 60, 0, family: 2))),
    (ring, with_seed(ring, scenes.seed(0, 60, 0))),
    (
      with_seed(plain, Seed { ..rival, after: 9 }),
      with_seed(plain, Seed { ..rival, after: 100_001 }),
    ),
    (stopped, Recipe { ..stopped, generation: 2 }),
    (
      with_seed(stopped, Seed { ..rival, after: 1 }),
      with_seed(stopped, Seed { ..rival, after: 2 }),
    ),
    (with_post(plain, at(0, 1), 1), with_post(plain, at(0, 1), 2)),
    (with_post(plain, at(9, 9), 4), with_post(plain, at(9, 9), 5)),
  ] {
    expect possible.grow() is not none and impossible.grow() is none
  }
}
