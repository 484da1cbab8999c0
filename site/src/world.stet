// An experiment as it's watched: it grows in time, and the camera follows it.
import shading { Vec2 }
import ./camera { Camera }
import ./experiment { Experiment, Plan, has_advanced, has_kept_seeds, is_stalled }
import ./figure { has_refilled, has_walled }
import ./lattice { Point, Pose }
import ./lineage { Lineage }
import ./plane
import ./wall { Segment }

// `unfolded` goes from 0 to 1 as the newest generation opens out. `edition` changes whenever the
// figure is replaced, so that the picture knows to begin again. `awaited` has the places of the
// seeds that the camera keeps in view, though they weren't laid then.
pub type World {
  pub readonly experiment: Experiment,
  pub readonly lineage: Lineage = Lineage(),
  pub readonly unfolded: F32 = 1,
  pub readonly edition: Int = 0,
  pub readonly time: F64 = 0.0,
  pub camera: Camera = Camera(),
  awaited: List<Vec2> = [],
}
  // Each piece that's on the table has a family.
  claim @lineage.families.size == @experiment.figure.laid.size

// Only growth has happened: all that was laid and counted is still there, and so is each wall.
spec fn carries_on(before: Experiment, after: Experiment) -> Bool {
  has_kept_seeds(before.plan, after.plan, before.generation())
    and before.figure.laid.is_prefix_of(after.figure.laid)
    and before.figure.births.is_prefix_of(after.figure.births)
    and identical(after.figure.walls, before.figure.walls)
}

pub fn World.new(plan: Plan) -> World { World { experiment: Experiment(plan) } }

// The first generations are slow enough to follow a piece at a time. A sparse figure takes
// thousands of them to empty the box, so it speeds up again.
fn World.generations_per_second(self) -> F32 {
  generation = F32(@experiment.generation())
  min(1.4 + generation * 0.11, shading.clamp(generation / 64, 7, 20))
}

// At a pace of 0 nothing more is laid, though the newest generation finishes opening.
pub fn World.pass_time(edit self, seconds: F32, pace: F32 = 1) {
  claim carries_on(old @experiment, @experiment) and @edition == old @edition
  claim if not (pace > 0) { identical(@experiment, old @experiment) }

  @time += seconds
  @unfolded += seconds * (if pace > 0 { pace * @generations_per_second() } else { 4 })
  while pace > 0 and @unfolded >= 1 and @experiment.grow() { @unfolded -= 1 }
  @unfolded = min(@unfolded, 1)
  @lineage.catch_up(@experiment)
}

pub fn World.aim_camera(edit self, seconds: F32) {
  claim identical(self, World { ..old self, camera: @camera })

  var bounds = @lineage.bounds else return
  for at in @awaited { bounds = bounds.including(at) }
  @camera.drift(bounds, seconds)
}

pub fn World.step(edit self) {
  claim if old @experiment.status() == :growing {
    has_advanced(old @experiment, @experiment)
  } else {
    identical(@experiment, old @experiment)
  }

  claim carries_on(old @experiment, @experiment) and @edition == old @edition

  if @experiment.grow() { @unfolded = 0 }
  @lineage.catch_up(@experiment)
}

// Puts another figure on the table, grown to this generation.
pub fn World.replace(edit self, plan: Plan, generation: Size) {
  claim identical(@experiment, Experiment(plan, generation)) and @edition > old @edition

  @show(Experiment(plan, generation), awaited_places(plan, generation))
}

// Puts a figure that's already grown on the table, and looks at the whole of it.
pub fn World.adopt(edit self, take experiment: Experiment) {
  claim identical(@experiment, old experiment) and @edition > old @edition

  awaited = awaited_places(experiment.plan, experiment.generation(), is_unseen: true)
  @show(experiment, awaited)
  @camera.follow()
}

fn World.show(edit self, take experiment: Experiment, take awaited: List<Vec2>) {
  (@experiment, @lineage, @unfolded, @awaited) = (experiment, Lineage(), 1, awaited)
  @lineage.catch_up(@experiment)
  @edition += 1
}

// Each seed that's still to come is awaited. One that's the next to be laid is as it was when it
// had just been planted, and planting doesn't move the camera. So that one is only awaited if the
// figure `is_unseen`, as a link's or an entry's is, and nothing else would show where it lies.
fn awaited_places(plan: Plan, generation: Size, is_unseen: Bool = false) -> List<Vec2> {
  plan.seeds
    .filter(seed => seed.after > generation or (is_unseen and seed.after == generation))
    .map(seed => plane.position(plan.piece.lattice, seed.pose.at))
}

pub fn World.refill(edit self, count: Size) {
  claim has_refilled(old @experiment.figure, @experiment.figure, count)
  claim @experiment.plan == Plan { ..old @experiment.plan, supply: @experiment.plan.supply }

  @experiment.refill(count)
}

pub fn World.rewind(edit self, generation: Size) {
  claim identical(@experiment, Experiment(old @experiment.plan, generation))
    and @edition > old @edition

  @replace(copy @experiment.plan, generation)
}

// ## Seeds and walls
// One that comes too late to change anything takes the figure back to when it would have.

// A seed needs to be this many sticks beyond the reach of any piece.
const elbow_room: F32 = 1.5

// Returns false, and changes nothing, if a wall or another seed is in the way.
pub fn World.plant(edit self, at: Vec2) -> Bool {
  spec before = old @experiment
  claim @experiment.plan.piece == before.plan.piece
    and @experiment.plan.supply == before.plan.supply
  claim @experiment.plan.walls.size == before.plan.walls.size
  claim @experiment.plan.seeds.size == before.plan.seeds.size + (if result { 1 } else { 0 })
  claim @experiment.generation() <= before.generation()

  // The seed is waiting where it was asked for.
  claim if result {
    @experiment.plan.seeds.last() is some(seed)
      and seed.pose.at == old @point_near(at)
      and @experiment.figure.frontier.sprouts.get(seed.pose) == some(none)
  }

  (point, lattice) = (@point_near(at), @experiment.plan.piece.lattice)
  is_taken = @experiment.plan.seeds.any(
    seed => (plane.position(lattice, seed.pose.at) - at).length() < @room()
      and @experiment.fate(seed) != :buried
  )
  if is_taken or @experiment.figure.walls.has(point) { return false }

  // Going halfway back gives the rival time to grow before it's reached, or the box runs short.
  if @overgrown_in(at) is some(generation) {
    @rewind(generation / 2)
  } else if @experiment.status() == :short_of_pieces {
    @rewind(@experiment.generation().ceil_div(2))
  }

  prove @experiment.plan.seeds.size == before.plan.seeds.size
  @experiment.plant(Pose { at: point, turn: @experiment.plan.seeds.size % lattice.ways })
}

fn World.room(self) -> F32 { plane.reach(@experiment.plan.piece) + elbow_room }

fn World.overgrown_in(self, at: Vec2) -> Size? {
  (lattice, room) = (@experiment.plan.piece.lattice, @room())
  @experiment.figure.first_generation_with(
    laid => (plane.position(lattice, laid.pose.at) - at).length() < room
  )
}

pub fn World.point_near(self, at: Vec2) -> Point {
  plane.nearest_point(@experiment.plan.piece.lattice, at)
}

pub fn World.build_wall(edit self, from: Point, to: Point) {
  spec before = old @experiment
  claim has_walled(before.figure, @experiment.figure, wall.points(before.plan.piece, from, to))
  claim @experiment.plan
    == Plan { ..before.plan, seeds: @experiment.plan.seeds, walls: @experiment.plan.walls }

  // The seeds under it are gone for good, and the others are as they were.
  claim @experiment.plan.seeds == before.plan.seeds.filter(
    seed => not wall.points(before.plan.piece, from, to).has(seed.pose.at)
  )
  claim @experiment.plan.walls
    == before.plan.walls + [Segment { from, to, after: before.generation() }]

  @experiment.build_wall(from, to)
}

pub fn World.has_heeded_walls(self) -> Bool { @experiment.figure.has_heeded_walls() }

// Goes back to just before the first piece or seed that the walls would have stopped, if there is
// one. Only then is it known whether they've left any end free.
pub fn World.heed_walls(edit self) {
  spec before = old @experiment
  claim if not (old self).has_heeded_walls() {
    @experiment.generation() < before.generation()
  } else if is_stalled(before) {
    carries_on(before, @experiment) and @experiment.generation() == before.generation()
  } else {
    identical(self, old self)
  }

  figure = @experiment.figure
  stopped_in = figure.first_generation_with(laid => figure.walls.has(laid.pose.at))
  if stopped_in is some(generation) { @rewind(generation - 1) } else { @experiment.hasten_seeds() }
}

// Takes away the wall that has this segment. If the figure would have been different without it, it
// goes back to just before the first difference.
pub fn World.erase_wall(edit self, segment: Size) {
  require segment < @experiment.plan.walls.size
  spec before = old @experiment
  spec left =
    Plan { ..before.plan, walls: wall.without_wall(before.plan.walls, segment) }.brought_to(1)

  // It's the figure that the other walls and the same seeds give, so the erased one stops nothing.
  claim any generation in 0..=before.generation() {
    identical(@experiment, Experiment(left, generation))
  }

  // It only goes back if the births would have been different without the wall.
  claim if Experiment(left, before.generation()).figure.births == before.figure.births {
    @experiment.generation() == before.generation()
  }

  // No seed goes or comes back, and the piece and the box are the same.
  claim has_kept_seeds(Plan { ..before.plan, walls: @experiment.plan.walls }, @experiment.plan, 0)
  claim @edition > old @edition

  // A later wall may stand on the same points, so the others are up from the first generation on.
  walls = wall.without_wall(@experiment.plan.walls, segment)
  plan = Plan { ..@experiment.plan, walls }.brought_to(1)
  now = @experiment.generation()
  var regrown = Experiment(plan, now)

  // The first generation that the wall changed has more births without it, or is too big for the
  // box.
  unchanged = regrown.figure.births.common_prefix(@experiment.figure.births).size
  if unchanged < now { regrown = Experiment(plan, unchanged) }
  @show(regrown, awaited_places(plan, unchanged))
}
