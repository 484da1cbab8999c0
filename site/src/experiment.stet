// One run from a plan: the figure, and all that's been noticed about it.
import ./balance { Balance, Loss }
import ./dyes { dyes }
import ./figure {
  Figure, differs_only_in_sprouts, has_grown, has_planted, has_refilled, has_walled,
}
import ./lattice { Point, Pose }
import ./piece { Piece }
import ./skyline { Skyline }
import ./symmetry { Symmetry, is_balanced, is_clear_of_walls, looks_symmetric }
import ./wall { Segment }

// Families are numbered in the order of planting. A figure may begin with several seeds of one.
pub type Family = Int where it >= 1

// `after` is how many generations are laid before it's put on the table. All that grows from a seed
// is of its `family`.
pub data Seed { pose: Pose, after: Size = 0, family: Family = 1 }

// Growth has no chance in it, so this is enough to grow the same figure again.
pub data Plan {
  piece: Piece,
  seeds: List<Seed>,
  walls: List<Segment> = [],
  supply: Size,
  first_dye: Size = 0,
}

// The families take the dyes in turn, so the colors come round again.
pub fn Plan.dye_of(self, family: Family) -> Size { (@first_dye + family - 1) % dyes.size }

pub fn Plan.last_family(self) -> Family? { @seeds.map(seed => seed.family).max() }

pub type Status = growing | short_of_pieces | no_free_ends

// A seed that's waiting is laid next. It's crowded out if a piece touched its point when its time
// came, and buried if a wall has thickened over it. Both of those stay in the plan.
pub type Fate = to_come | waiting | laid | crowded_out | buried

// `sown` has each seed that has been put down on this figure, even if a wall has taken it since.
pub type Experiment {
  pub readonly plan: Plan,
  pub readonly figure: Figure,
  pub readonly sown: Set<Seed> = Set(),
  pub readonly skyline: Skyline = Skyline(),
  pub readonly balance: Balance = Balance(),
}
  // The skyline charts the generations that were really laid.
  claim @skyline.births == @figure.births
  // The page draws the plan's piece, and growing it again uses the plan's box.
  claim @plan.piece == @figure.piece and @plan.supply == @figure.supply
  // Each symmetry that the page names takes every stick on the table to another.
  claim every one in @balance.kept { looks_symmetric(@figure.piece, @figure.laid, one) }
  // It can only be lost to a seed that came after the first ones, or to a wall that a piece
  // touches.
  claim if is_undisturbed(@sown, @figure) {
    @balance.lost.is_empty() and every one in @balance.kept { is_balanced(@figure, one) }
  }
  claim if @figure.births.is_empty() { @balance.kept.is_empty() }
  // No seed is put down before its time.
  claim every seed in @sown { seed.after <= @figure.generation() }

pub spec fn is_undisturbed(sown: Set<Seed>, figure: Figure) -> Bool {
  (every seed in sown { seed.after == 0 }) and is_clear_of_walls(figure)
}

// The plan, with each wall that came after this generation brought forward to it.
pub fn Plan.brought_to(self, generation: Size) -> Plan {
  claim result == Plan { ..self, walls: result.walls } and result.walls.size == @walls.size
  claim every i, one in @walls {
    result.walls[i]
      == if one.after <= generation { one } else { Segment { ..one, after: generation } }
  }

  Plan { ..self, walls: @walls.map(one => Segment { ..one, after: min(one.after, generation) }) }
}

// The plan for a fair race, in which every seed is laid in the first generation.
pub fn Plan.with_even_start(self) -> Plan {
  claim result == Plan { ..self, seeds: result.seeds } and result.seeds.size == @seeds.size
  claim every i, seed in @seeds { result.seeds[i] == Seed { ..seed, after: 0 } }

  Plan { ..self, seeds: @seeds.map(seed => Seed { ..seed, after: 0 }) }
}

// Nothing has changed, except that seeds which were to come after generation `now` may be earlier.
pub spec fn has_kept_seeds(before: Plan, after: Plan, now: Size) -> Bool {
  after == Plan { ..before, seeds: after.seeds }
    and after.seeds.size == before.seeds.size
    and every i, seed in before.seeds {
      kept = after.seeds[i]
      kept.pose == seed.pose
        and kept.family == seed.family
        and (kept.after == seed.after or now <= kept.after < seed.after)
    }
}

// Grows the plan to this generation. Walls that came later go up at that point, and later seeds
// are still to come. A figure that stops sooner is left as it was then.
pub fn Experiment.new(plan: Plan, generation: Size = 0) -> Experiment {
  claim has_kept_seeds(plan.brought_to(generation), result.plan, 0)
  claim result.generation() <= generation
  claim leaves_later_seeds(plan, result)

  brought = plan.brought_to(generation)
  walls = brought.walls_by_generation()
  var experiment = Experiment { plan: brought, figure: Figure(plan.piece, plan.supply) }
  for now in 0..=generation {
    invariant experiment.generation() <= now
      and has_kept_seeds(plan.brought_to(generation), experiment.plan, 0)
    invariant leaves_later_seeds(plan, experiment)

    if walls.get(now) is some(points) { experiment.raise(points) }
    experiment.sow()
    experiment.hasten_seeds()
    if now == generation or not experiment.lay() { break }
  }

  experiment
}

// Raising a wall looks at every sprout, so those of one generation go up together.
fn Plan.walls_by_generation(self) -> Map<Size, Set<Point>> {
  var found = Map<Size, Set<Point>>()
  for one in @walls {
    found.get_or_insert(one.after, Set()).add_all(wall.points(@piece, one.from, one.to))
  }

  found
}

// Each seed that's still to come has its own generation, and so has each that's waiting beside a
// free end.
spec fn leaves_later_seeds(plan: Plan, experiment: Experiment) -> Bool {
  every i, seed in experiment.plan.seeds {
    seed.after == plan.seeds[i].after
      or seed.after < experiment.generation()
      or (seed.after == experiment.generation()
        and every _, parent in experiment.figure.frontier.sprouts { parent is none })
  }
}

pub fn Experiment.generation(self) -> Size { @figure.generation() }

// What has become of one of the plan's seeds.
pub fn Experiment.fate(self, seed: Seed) -> Fate {
  if @figure.walls.has(seed.pose.at) { return :buried }
  if seed.after > @generation() { return :to_come }
  if not @sown.has(seed) { return :crowded_out }
  if seed.after == @generation() { :waiting } else { :laid }
}

pub fn Experiment.status(self) -> Status {
  claim (result == :no_free_ends) == @figure.frontier.sprouts.is_empty()
  claim (result == :short_of_pieces) == (@figure.frontier.sprouts.size > @figure.box)

  if @figure.can_grow() { return :growing }
  if @figure.needed() == 0 { :no_free_ends } else { :short_of_pieces }
}

// ## Growing

// The time has come for a seed in this pose, and nothing touches its point.
pub spec fn is_due(plan: Plan, figure: Figure, pose: Pose) -> Bool {
  not figure.frontier.touched.has(pose.at)
    and any seed in plan.seeds { seed.pose == pose and seed.after == figure.generation() }
}

// The seeds that are due are waiting now, and nothing else has changed.
pub spec fn has_sown(before: Figure, after: Figure, plan: Plan) -> Bool {
  differs_only_in_sprouts(before, after) and every pose: Pose {
    after.frontier.sprouts.get(pose)
      == if is_due(plan, before, pose) { some(none) } else { before.frontier.sprouts.get(pose) }
  }
}

// A generation has been laid, and then the seeds for the next have been put down. None of them came
// early if an end was free or a seed was due.
pub spec fn has_advanced(before: Experiment, after: Experiment) -> Bool {
  any grown: Figure {
    has_grown(before.figure, grown)
      and has_sown(grown, after.figure, after.plan)
      and (after.plan == before.plan
        or (grown.needed() == 0 and every pose: Pose { not is_due(before.plan, grown, pose) }))
  }
}

// Each symmetry that the page `named` goes on being named if the newest sticks have it, and is
// otherwise lost in this generation.
pub spec fn has_kept_or_lost(named: [Symmetry], after: Experiment) -> Bool {
  every one in named {
    if looks_symmetric(after.figure.piece, after.figure.newest(), one) {
      after.balance.kept.has(one)
    } else {
      after.balance.lost.has(Loss { symmetry: one, generation: after.generation() })
    }
  }
}

// There's nothing to lay, and yet some seed is still to come.
pub spec fn is_stalled(experiment: Experiment) -> Bool {
  experiment.figure.needed() == 0
    and experiment.plan.seeds.any(seed => seed.after > experiment.generation())
}

pub fn Experiment.grow(edit self) -> ignorable Bool {
  claim result == (old @status() == :growing)
  claim if result {
    has_advanced(old self, self) and not is_stalled(self)
  } else {
    identical(self, old self)
  }

  claim has_kept_seeds(old @plan, @plan, @generation())
  claim if result and @generation() > 1 { has_kept_or_lost(old @balance.kept, self) }

  if not @lay() { return false }
  spec grown = @figure
  @sow()
  @hasten_seeds()
  prove has_sown(grown, @figure, @plan)
  true
}

fn Experiment.sow(edit self) {
  claim has_sown(old @figure, @figure, @plan)
  claim identical(self, Experiment { ..old self, figure: @figure, sown: @sown })
  claim every seed: Seed {
    @sown.has(seed)
      == ((old @sown).has(seed)
        or (@plan.seeds.has(seed)
          and seed.after == @generation()
          and not @figure.frontier.touched.has(seed.pose.at)))
  }

  for seed in @plan.seeds {
    if seed.after == @figure.generation() and @figure.plant(seed.pose) { @sown.add(seed) }
  }
}

// Time stands still while there's nothing to lay, so the earliest of the seeds that are still to
// come join the next generation, and keep that one from then on.
pub fn Experiment.hasten_seeds(edit self) {
  claim not is_stalled(self)
  claim if is_stalled(old self) {
    has_sown(old @figure, @figure, @plan)
  } else {
    identical(self, old self)
  }

  claim identical(self, Experiment { ..old self, plan: @plan, figure: @figure, sown: @sown })
  claim has_kept_seeds(old @plan, @plan, @generation())

  // No seed overtakes another, or comes with an earlier one that could be laid.
  claim every i, seed in old @plan.seeds {
    @plan.seeds[i] == seed
      or (@plan.seeds[i].after == @generation() and every j, other in old @plan.seeds {
        if other.after <= seed.after { @plan.seeds[j].after <= @generation() }
      })
  }

  claim every i, seed in old @plan.seeds {
    @plan.seeds[i] == seed or every other in old @plan.seeds {
      if @generation() < other.after < seed.after { @figure.frontier.touched.has(other.pose.at) }
    }
  }

  now = @generation()
  while @figure.needed() == 0 {
    earliest =
      @plan.seeds.filter(seed => seed.after > now).min_by(seed => seed.after)?.after else return
    @plan.seeds = @plan.seeds.map(seed => if seed.after == earliest {
      Seed { ..seed, after: now }
    } else {
      seed
    })

    @sow()
  }
}

fn Experiment.lay(edit self) -> Bool {
  claim result == (old @status() == :growing)
  claim if result { has_grown(old @figure, @figure) } else { identical(self, old self) }
  claim @plan == old @plan
  claim if result and @generation() > 1 { has_kept_or_lost(old @balance.kept, self) }

  spec before = @figure
  count = @figure.needed()
  if not @figure.grow() { return false }
  proof figure.growth_adds_copies(before, @figure)
  prove if is_undisturbed(@sown, @figure) {
    every one in @balance.kept {
      is_balanced(@figure, one) and looks_symmetric(@figure.piece, @figure.newest(), one)
    }
  } by {
    prove is_undisturbed(@sown, before)
    prove every one in @balance.kept {
      is_balanced(@figure, one) and looks_symmetric(@figure.piece, @figure.newest(), one)
    } by {
      symmetry.growth_keeps_balance(before, @figure, one)
    }
  }

  @skyline.record(count)
  @balance.observe(@figure)
  true
}

// ## Seeds, walls and refills

// The seed begins a family of its own.
pub fn Experiment.plant(edit self, pose: Pose) -> ignorable Bool {
  claim result == not old @figure.frontier.touched.has(pose.at)
  claim if result { has_planted(old @figure, @figure, pose) } else { identical(self, old self) }
  claim if result {
    @plan.seeds.last() is some(seed)
      and @plan == Plan { ..old @plan, seeds: @plan.seeds }
      and @plan.seeds == old @plan.seeds + [seed]
      and seed.pose == pose
      and seed.after == @generation()
      and every other in old @plan.seeds { other.family < seed.family }
  }

  claim @skyline == old @skyline and identical(@balance, old @balance)

  planted = Seed { pose, after: @generation(), family: (@plan.last_family() else 0) + 1 }
  if not @figure.plant(pose) { return false }
  @plan.seeds.push(planted)
  @sown.add(planted)
  true
}

// The seeds under the wall leave the plan. One that's been laid stays in the figure until that's
// grown again.
pub fn Experiment.build_wall(edit self, from: Point, to: Point) {
  spec under = wall.points(old @plan.piece, from, to)
  claim has_walled(old @figure, @figure, under)
  claim @plan.walls == old @plan.walls + [Segment { from, to, after: @generation() }]
  claim @plan.seeds == (old @plan.seeds).filter(seed => not under.has(seed.pose.at))
  claim @skyline == old @skyline and identical(@balance, old @balance)

  points = wall.points(@plan.piece, from, to)
  @raise(points)
  @plan.seeds.retain(seed => not points.has(seed.pose.at))
  @plan.walls.push(Segment { from, to, after: @generation() })
}

fn Experiment.raise(edit self, points: Set<Point>) {
  claim has_walled(old @figure, @figure, points)
  claim identical(self, Experiment { ..old self, figure: @figure })

  spec before = @figure
  @figure.build_wall(points)
  proof symmetry.clear_wall_keeps_balance(before, @figure, points)
}

pub fn Experiment.refill(edit self, count: Size) {
  claim has_refilled(old @figure, @figure, count)
  claim @plan.seeds == old @plan.seeds and @plan.walls == old @plan.walls
  claim @skyline == old @skyline and identical(@balance, old @balance)

  @figure.refill(count)
  @plan.supply += count
}
