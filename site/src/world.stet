// An experiment as it's watched: it grows in time, and the camera follows it.
import ./camera { Camera }
import ./experiment { Experiment, Plan }
import ./lineage { Lineage }

// `unfolded` goes from 0 to 1 as the newest generation opens out. `edition` changes whenever the
// figure is replaced, so that the picture knows to begin again.
pub type World {
  pub readonly experiment: Experiment,
  pub readonly lineage: Lineage = Lineage(),
  pub readonly unfolded: F32 = 1,
  pub readonly edition: Int = 0,
  pub readonly time: F64 = 0.0,
  pub camera: Camera = Camera(),
}

pub fn World.new(plan: Plan) -> World { World { experiment: Experiment(plan) } }

// The first generations are slow enough to follow a piece at a time.
fn World.generations_per_second(self) -> F32 { min(1.4 + F32(@experiment.generation()) * 0.11, 7) }

// At a pace of 0 nothing more is laid, though the newest generation finishes opening.
pub fn World.pass_time(edit self, seconds: F32, pace: F32 = 1) {
  @time += seconds
  @unfolded += seconds * (if pace > 0 { pace * @generations_per_second() } else { 4 })
  while pace > 0 and @unfolded >= 1 and @experiment.grow() { @unfolded -= 1 }
  @unfolded = min(@unfolded, 1)
  @lineage.catch_up(@experiment)
  if @lineage.bounds is some(bounds) { @camera.drift(bounds, seconds) }
}

pub fn World.step(edit self) {
  if @experiment.grow() { @unfolded = 0 }
  @lineage.catch_up(@experiment)
}

// Puts another figure on the table, grown to this generation.
pub fn World.replace(edit self, plan: Plan, generation: Size) {
  (@experiment, @lineage, @unfolded) = (Experiment(plan, generation), Lineage(), 1)
  @lineage.catch_up(@experiment)
  @edition += 1
}

pub fn World.refill(edit self, count: Size) { @experiment.refill(count) }
