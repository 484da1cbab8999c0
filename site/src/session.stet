// The page's state, and each thing that a person can do to it.
import ./experiment { Plan }
import ./scenes { Scene }
import ./world { World }

// Beyond this many pieces, a frame takes too long on an ordinary computer.
pub const largest_supply = 300_000
pub const refill_size = 50_000

pub var world = World(Scene.toothpick.plan())
pub var scene: Scene? = :toothpick
pub var is_playing = true

// Each notch doubles the pace.
pub var speed = 0

pub live generation = @world.experiment.generation()
pub live status = @world.experiment.status()
pub live can_refill = @world.experiment.plan.supply + refill_size <= largest_supply

task keep_time {
  var last_frame = await Window.next_frame()
  loop {
    now = await Window.next_frame()

    // A hidden tab gets no frames, so the gap is limited.
    seconds = F32(min(now - last_frame, 250.0) / 1000.0)
    @world.pass_time(seconds, pace: if @is_playing { F32(2).pow(F32(@speed)) } else { 0 })
    last_frame = now
  }
}

// ## Starting

fn begin(plan: Plan) {
  @world.replace(plan, 0)
  @world.step()
  @world.camera.follow()
  @is_playing = true
}

pub fn choose(chosen: Scene) {
  begin(chosen.plan())
  @scene = chosen
}

pub fn restart() { begin(copy @world.experiment.plan) }

// ## Growing

pub fn toggle_playing() { @is_playing = not @is_playing }

pub fn set_speed(notch: Int) { @speed = notch }

pub fn step() {
  @is_playing = false
  @world.step()
}

pub fn refill() {
  if @can_refill { @world.refill(refill_size) }
}

// ## Looking

pub fn resize(width: F64, height: F64) { @world.camera.resize(width, height) }
