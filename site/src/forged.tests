// Links that are within the limits, and are made to take as long as possible to open.
// test/forged_links.py times them on the built page.
import ./experiment { Experiment, Seed, Wall }
import ./lattice { Point, Pose }
import ./piece { Piece }
import ./recipe { Recipe }
import ./scenes { Scene }

fn at(x: Int, y: Int) -> Point { Point { x: i32(x), y: i32(y) } }

// This is on the table beforehand.
pub fn race() -> Recipe {
  var experiment = Experiment(Scene.toothpick.plan(), 20)
  experiment.plant(Pose { at: at(0, 80), turn: 1 })
  Recipe.of(Experiment(experiment.plan, 30))
}

// 500 seeds of a bushy piece, which run the box short in generation 10.
pub fn thicket(generation: Size) -> Recipe {
  Recipe {
    lattice: :triangular,
    sticks: Piece.of_walks(:triangular, "000 001 005 111 555").sticks,
    capped: [],
    seeds: List.filled_by(
      500,
      k => scenes.seed(i32(k % 25 * 300), i32(k / 25 * 300), 0, family: k + 1),
    ),
    walls: [],
    supply: 300_000,
    first_dye: 0,
    generation,
  }
}

// It goes on putting up posts long after its box has run short.
pub fn stalled() -> Recipe {
  posts = List.filled_by(5_000, k => Wall { from: at(-100, k), to: at(-100, k), after: 100 + k })
  Recipe { ..thicket(20_000), walls: posts }
}
