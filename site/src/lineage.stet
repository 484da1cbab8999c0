// What the picture needs to know of each piece's descent: whose dye it has, and how much has grown
// from it.
import ./camera { Bounds }
import ./experiment { Experiment, Plan }
import ./figure { Figure }
import ./lattice { Pose }
import ./plane

// `dyes` has an entry for each piece, and `populations` says how many pieces have each dye.
pub type Lineage {
  pub readonly dyes: List<Size> = [],
  pub readonly populations: Map<Size, Int> = Map(),
  pub readonly bounds: Bounds? = none,
}

pub fn Lineage.new() -> Lineage { Lineage {} }

// Takes in the pieces that have been laid since the last call.
pub fn Lineage.catch_up(edit self, experiment: Experiment) {
  claim @dyes.size == experiment.figure.laid.size

  for laid in experiment.figure.laid[@dyes.size..] {
    at = plane.position(experiment.plan.piece.lattice, laid.pose.at)
    @bounds = (@bounds else Bounds.around(at)).including(at)
    dye = if laid.parent is some(parent) {
      @dyes[parent]
    } else {
      dye_of_seed(experiment.plan, laid.pose)
    }

    @dyes.push(dye)
    @populations.increment(dye)
  }
}

fn dye_of_seed(plan: Plan, pose: Pose) -> Size {
  plan.seeds.last_where(seed => seed.pose == pose)?.dye else panic("every seed is in the plan")
}

// For each piece, how many pieces its branch has, counting itself. The count is negative if the
// branch has no free ends left, which lets the GPU be sent one number and not two.
pub fn branch_sizes(figure: Figure) -> List<F32> {
  var sizes = List.filled(figure.laid.size, F32(1)), is_alive = List.filled(figure.laid.size, false)
  for _, parent in figure.frontier.sprouts {
    if parent is some(number) { is_alive[number] = true }
  }

  // A piece always comes after its parent, so its branch is complete by the time that it's reached.
  for number, laid in reverse figure.laid {
    if laid.parent is some(parent) {
      sizes[parent] += sizes[number]
      if is_alive[number] { is_alive[parent] = true }
    }

    if not is_alive[number] { sizes[number] = -sizes[number] }
  }

  sizes
}
