// An experiment as it's watched: it grows in time, and the camera follows it.
import shading { Vec2 }
import ./camera { Bounds, Camera }
import ./experiment { Experiment, Plan }
import ./lineage { Lineage }

// `unfolded` goes from 0 to 1 as the newest generation opens out. `edition` changes whenever the
// figure is replaced, so that the picture knows to begin again.
pub type World {
  pub readonly experiment: Experiment,
  pub readonly lineage: Lineage = Lineage(),
  pub readonly unfolded: F32 = 1,
  pub readonly edition: Int = 0,
  pub readonly time: F64 = 0.0,
  pub camera: Camera = Camera(),
}

pub fn World.new(plan: Plan) -> World { World { experiment: Experiment(plan) } }

// The first generations are slow enough to follow a piece at a time.
fn World.generations_per_second(self) -> F32 { min(1.4 + F32(@experiment.generation()) * 0.11, 7) }

pub fn World.pass_time(edit self, seconds: F32) {
  @time += seconds
  @unfolded += seconds * @generations_per_second()
  while @unfolded >= 1 and @experiment.grow() { @unfolded -= 1 }
  @unfolded = min(@unfolded, 1)
  @lineage.catch_up(@experiment.figure)
  @camera.drift(@lineage.bounds else Bounds.around(Vec2.zero()), seconds)
}
