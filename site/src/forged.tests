// Links that are within the limits, and are made to take as long as possible to open.
// test/forged_links.py times them on the built page.
import ./experiment { Experiment, Plan, Seed }
import ./lattice { Lattice, Point, Pose }
import ./piece { Piece }
import ./recipe { Recipe }
import ./samples { at }
import ./scenes { Scene }
import ./symmetry { Symmetry }
import ./wall { Segment }

// This is on the table beforehand.
pub fn race() -> Recipe {
  var experiment = Experiment(Scene.toothpick.plan(), 20)
  experiment.plant(Pose { at: at(0, 80), turn: 1 })
  Recipe.of(Experiment(experiment.plan, 30))
}

// 500 seeds of a bushy piece, which run the box short in generation 10.
pub fn thicket(generation: Size) -> Recipe {
  Recipe {
    lattice: :triangular,
    sticks: Piece.of_walks(:triangular, "000 001 005 111 555").sticks,
    capped: [],
    seeds: List.filled_by(
      500,
      k => scenes.seed(i32(k % 25 * 300), i32(k / 25 * 300), 0, family: k + 1),
    ),
    walls: [],
    supply: 300_000,
    first_dye: 0,
    generation,
  }
}

// It goes on putting up posts long after its box has run short.
pub fn stalled() -> Recipe {
  posts = List.filled_by(5_000, k => Segment { from: at(-100, k), to: at(-100, k), after: 100 + k })
  Recipe { ..thicket(20_000), walls: posts }
}

// ## Links that open

// Each image of a pose under the six turns and six mirrors.
fn images_of(pose: Pose) -> List<Pose> {
  [false, true].flat_map(
    is_mirror => List.filled_by(6, turn => Symmetry { is_mirror, turn }.of_pose(:triangular, pose))
  )
}

fn recipe_of(walks: Str, capped: List<Point>, seeds: List<(Pose, Int)>) -> Recipe {
  Recipe {
    ..thicket(0),
    sticks: Piece.of_walks(:triangular, walks).sticks,
    capped,
    seeds: List.filled_by(seeds.size, k => Seed {
      pose: seeds[k].0,
      after: seeds[k].1,
      family: k + 1,
    }),
  }
}

fn grown(recipe: Recipe, generation: Size) -> Experiment {
  piece = Piece(recipe.lattice, recipe.sticks, recipe.capped)
  Experiment(
    Plan { piece, seeds: recipe.seeds, walls: recipe.walls, supply: recipe.supply },
    generation,
  )
}

// It goes as far as the box allows, and has 5,000 long segments of wall that go up one by one.
fn filled_up(recipe: Recipe) -> Recipe {
  generation = grown(recipe, 20_000).generation()
  walls = List.filled_by(5_000, k => Segment {
    from: at(400_000, 20 * k),
    to: at(400_010, 20 * k),
    after: k * generation / 5_000,
  })

  Recipe { ..recipe, generation, walls }
}

const bushy = "000 001 005 111 555 3"

// A post breaks all eleven symmetries in the last generation, which is a vast one.
pub fn shattered() -> Recipe {
  poses = List.filled_by(41, k => Pose { at: at(300 * k + 300, 100), turn: 0 }).flat_map(images_of)
  whole = filled_up(recipe_of(bushy, [], poses.map(pose => (pose, 0))))
  after = whole.generation - 1
  end = grown(whole, after).figure.frontier.sprouts.keys().max_by(pose => pose.at.x)?.at
    else panic("it's growing")
  Recipe { ..whole, walls: whole.walls[1..] + [Segment { from: end, to: end, after }] }
}

// Each generation has a late ring of seeds whose sticks are symmetric, though they all face one
// way.
pub fn look_alike() -> Recipe {
  var seeds: List<(Pose, Int)> = []
  for k in 0..83 {
    for turn in 0..6 {
      point = Lattice.triangular.rotate(at(1_000 * k + 1_000, 0), turn)
      seeds.push((Pose { at: point, turn: if k == 0 { turn } else { 0 } }, k))
    }
  }

  filled_up(recipe_of("00 11 22 33 44 55", [], seeds))
}

// Twelve rays of a piece with twelve sticks keep every symmetry for 20,000 generations, and all the
// other seeds join them near the end.
pub fn rays() -> Recipe {
  capped = Piece.of_walks(:triangular, bushy).ends.map(end => end.at).filter(end => end != at(3, 0))
  seeds = List
    .filled_by(
      41,
      k => (Pose { at: at(1_000, 100 + 20 * k), turn: 0 }, if k == 0 { 0 } else { 19_880 }),
    )
    .flat_map(((pose, after)) => images_of(pose).map(image => (image, after)))
  filled_up(recipe_of(bushy, capped, seeds))
}
