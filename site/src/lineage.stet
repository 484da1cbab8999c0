// What the page needs to know of each piece's descent: whose family it's in, and how much has grown
// from it.
import ./camera { Bounds }
import ./experiment { Experiment, Family, Plan }
import ./figure { Figure }
import ./lattice { Pose }
import ./plane

// `families` has an entry for each piece, and `populations` says how many pieces each family has.
pub type Lineage {
  pub readonly families: List<Family> = [],
  pub readonly populations: Map<Family, Int> = Map(),
  pub readonly bounds: Bounds? = none,
}
  claim @populations.values().sum() == @families.size
  claim every family: Family {
    (@populations.get(family) else 0) == @families.count(one => one == family)
  }

pub fn Lineage.new() -> Lineage { Lineage {} }

// Takes in the pieces that have been laid since the last call.
pub fn Lineage.catch_up(edit self, experiment: Experiment) {
  claim @families.size == experiment.figure.laid.size
  claim (old @families).is_prefix_of(@families)

  // A piece is in its parent's family, or else it's a seed, and in that seed's.
  claim every number in (old @families.size)..@families.size {
    laid = experiment.figure.laid[number]
    if laid.parent is some(parent) {
      parent < number and @families[number] == @families[parent]
    } else {
      any seed in experiment.plan.seeds {
        seed.pose == laid.pose and seed.family == @families[number]
      }
    }
  }

  for laid in experiment.figure.laid[@families.size..] {
    at = plane.position(experiment.plan.piece.lattice, laid.pose.at)
    @bounds = (@bounds else Bounds.around(at)).including(at)
    family = if laid.parent is some(parent) {
      @families[parent]
    } else {
      family_of_seed(experiment.plan, laid.pose)
    }

    @families.push(family)
    @populations.increment(family)
  }
}

fn family_of_seed(plan: Plan, pose: Pose) -> Family {
  plan.seeds.last_where(seed => seed.pose == pose)?.family else panic("every seed is in the plan")
}

// Each family and its count, in order. One whose seed hasn't been laid has a count of 0.
pub fn Lineage.census(self, plan: Plan) -> List<(Family, Int)> {
  claim result.sum(((_, count)) => count) == @families.size
  claim every (family, count) in result { count == @families.count(one => one == family) }
  claim every seed in plan.seeds { result.any(((family, _)) => family == seed.family) }

  var counts = @populations
  for seed in plan.seeds {
    if not counts.has(seed.family) { counts[seed.family] = 0 }
  }

  counts.into_list().sorted_by(((family, _)) => family)
}

// For each piece, how many pieces its branch has, counting itself. The count is negative if the
// branch has no free ends left, which lets the GPU be sent one number and not two.
pub fn branch_sizes(figure: Figure) -> List<F32> {
  var sizes = List.filled(figure.laid.size, F32(1)), is_alive = List.filled(figure.laid.size, false)
  for _, parent in figure.frontier.sprouts {
    if parent is some(number) { is_alive[number] = true }
  }

  // A piece always comes after its parent, so its branch is complete by the time that it's reached.
  for number, laid in reverse figure.laid {
    if laid.parent is some(parent) {
      sizes[parent] += sizes[number]
      if is_alive[number] { is_alive[parent] = true }
    }

    if not is_alive[number] { sizes[number] = -sizes[number] }
  }

  sizes
}
