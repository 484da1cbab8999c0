// Makes up pieces at random, and tries each until one grows a figure that's worth watching.
import random { Rng }
import ./dyes { dyes }
import ./experiment { Experiment, Plan }
import ./lattice { Lattice }
import ./piece { Piece }
import ./scenes
import ./sketch

const most_tries = 400
const trial_generations = 40
const trial_supply = 3000

pub fn plan(seed: Int) -> Plan {
  var rng = random.new(seed)
  for _ in 0..most_tries {
    piece = doodle(edit rng)
    first_dye = rng.below(dyes.size)
    seeds = if rng.chance(0.5) {
      scenes.ring(piece.lattice, i32(rng.between(1, 3)))
    } else {
      [scenes.seed(0, 0, 0)]
    }

    candidate = Plan { piece, seeds, supply: scenes.full_box, first_dye }
    if fits_pad(piece) and is_lively(candidate) { return candidate }
  }

  scenes.Scene.hook.plan()
}

// A few short walks from the root, which more often than not have their mirror images too.
fn doodle(edit rng: Rng) -> Piece {
  lattice = if rng.chance(0.5) { Lattice.square } else { Lattice.triangular }
  is_mirrored = rng.chance(0.6)
  var walks = List<Text>()
  for _ in 0..rng.between(if is_mirrored { 1 } else { 2 }, 3) {
    turns = List.filled_by(rng.between(1, 3), _ => rng.below(lattice.ways))
    walks.push(turns.map(turn => "{turn}").join(""))
    if is_mirrored {
      walks.push(turns.map(turn => "{lattice.negate(turn)}").join(""))
    }
  }

  Piece.of_walks(lattice, walks.join(" "))
}

fn fits_pad(piece: Piece) -> Bool {
  piece.sticks.size <= 7 and piece.points.all(point => sketch.is_on_pad(piece.lattice, point))
}

// A lively figure spreads out, and still stalls now and then. One that never stalls is a solid
// block, with no lace in it.
fn is_lively(candidate: Plan) -> Bool {
  trial = Experiment(Plan { ..candidate, supply: trial_supply }, trial_generations)
  if trial.status() == :no_free_ends or trial.figure.laid.size < 12 * trial_generations {
    return false
  }

  later = trial.figure.births[trial.generation() / 2..]
  for i in 1..later.size {
    if later[i] * 2 <= later[i - 1] { return true }
  }

  false
}
