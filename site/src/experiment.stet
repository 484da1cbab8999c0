// One run from a plan: the figure, and all that's been noticed about it.
import ./balance { Balance }
import ./figure { Figure }
import ./lattice { Point, Pose }
import ./piece { Piece }
import ./skyline { Skyline }
import ./wall

// `after` is how many generations had been laid when it was put on the table. All that grows from
// a seed takes its `dye`.
pub data Seed { pose: Pose, after: Size = 0, dye: Size = 0 }
pub data Wall { from: Point, to: Point, after: Size = 0 }

// Growth has no chance in it, so this is enough to grow the same figure again.
pub data Plan { piece: Piece, seeds: List<Seed>, walls: List<Wall> = [], supply: Size }

pub type Status = growing | short_of_pieces | no_free_ends

pub type Experiment {
  pub readonly plan: Plan,
  pub readonly figure: Figure,
  pub readonly skyline: Skyline = Skyline(),
  pub readonly balance: Balance = Balance(),
}
  // The skyline charts the generations that were really laid.
  claim @skyline.births == @figure.births

// Grows the plan to this generation. Seeds and walls that came later are put down at that point.
pub fn Experiment.new(plan: Plan, generation: Size = 0) -> Experiment {
  seeds = plan.seeds.map(seed => Seed { ..seed, after: min(seed.after, generation) })
  walls = plan.walls.map(one => Wall { ..one, after: min(one.after, generation) })
  var experiment = Experiment {
    plan: Plan { ..plan, seeds, walls },
    figure: Figure(plan.piece, plan.supply),
  }

  for now in 0..=generation {
    for one in walls {
      if one.after == now {
        experiment.figure.build_wall(wall.points(plan.piece, one.from, one.to))
      }
    }

    for seed in seeds {
      if seed.after == now { experiment.figure.plant(seed.pose) }
    }

    if now < generation { experiment.grow() }
  }

  experiment
}

pub fn Experiment.generation(self) -> Size { @figure.generation() }

pub fn Experiment.status(self) -> Status {
  if @figure.can_grow() { return :growing }
  if @figure.needed() == 0 { :no_free_ends } else { :short_of_pieces }
}

pub fn Experiment.grow(edit self) -> ignorable Bool {
  count = @figure.needed()
  if not @figure.grow() { return false }
  @skyline.record(count)
  @balance.observe(@figure)
  true
}

pub fn Experiment.plant(edit self, pose: Pose, dye: Size = 0) -> ignorable Bool {
  if not @figure.plant(pose) { return false }
  @plan.seeds.push(Seed { pose, after: @generation(), dye })
  true
}

pub fn Experiment.build_wall(edit self, from: Point, to: Point) {
  @figure.build_wall(wall.points(@plan.piece, from, to))
  @plan.walls.push(Wall { from, to, after: @generation() })
}

pub fn Experiment.refill(edit self, count: Size) {
  @figure.refill(count)
  @plan.supply += count
}
