// The page's state, and each thing that a person can do to it.
import extra/gestures { Motion }
import widgets/toasts
import ./eraser
import ./experiment { Experiment, Plan, Seed }
import ./history
import ./lattice { Point }
import ./news { News }
import ./piece { Piece }
import ./recipe { Recipe }
import ./scenes { Scene, largest_supply, refill_size }
import ./snapshot { Snapshot }
import ./tint { Look }
import ./world { World }

pub var world = World(Scene.toothpick.plan())
pub var scene: Scene? = :toothpick
pub var is_playing = true
pub var is_touring = true
pub var look = Look.veins

// Each notch doubles the pace.
pub var speed = 0

// The camera keeps still while a pointer is down, so that a wall goes where it's drawn.
var is_camera_held = false

// Where the wall that's being drawn has got to.
var wall_end: Point? = none

// Once a wall has been drawn, no piece is left that it would have stopped.
tested claim @wall_end is not none or @world.has_heeded_walls()

pub live is_building_wall = @wall_end is not none
pub live generation = @world.experiment.generation()
pub live status = @world.experiment.status()
pub live has_rivals = (@world.experiment.plan.last_family() else 1) > 1
pub live snapshot = Snapshot { recipe: Recipe.of(@world.experiment), scene: @scene }
pub live can_refill = @world.experiment.plan.supply + refill_size <= largest_supply

task keep_time {
  var last_frame = await Window.next_frame()
  loop {
    now = await Window.next_frame()

    // A hidden tab gets no frames, so the gap is limited.
    seconds = F32(min(now - last_frame, 250.0) / 1000.0)
    pace: F32 = if @is_playing { F32(2).pow(F32(@speed)) } else { 0 }
    @world.pass_time(seconds, pace)

    // The camera has to hurry too, or a fast figure would grow out of the window.
    if not @is_camera_held { @world.aim_camera(seconds * max(pace / 2, 1)) }
    last_frame = now
  }
}

// A finished figure is left for a while to be admired.
task tour {
  run while @is_touring and @is_playing and @status != :growing

  await sleep(8s)
  choose(@scene?.next() else :toothpick)
  @is_touring = true
}

// ## Starting

pub fn set_touring(is_wanted: Bool) { @is_touring = is_wanted }

fn begin(plan: Plan) {
  remember(bookmark())
  @world.replace(plan.with_even_start(), 0)
  @world.step()
  @world.camera.follow()
  @is_playing = true
}

pub fn choose(chosen: Scene) {
  start_afresh(chosen.plan())
  @scene = chosen
}

pub fn restart() { begin(copy @world.experiment.plan) }

// The seeds and walls stay where they are, so that one piece can be compared with another.
pub fn use_piece(piece: Piece) {
  begin(Plan { ..@world.experiment.plan, piece })
  @scene = none
}

pub fn start_afresh(plan: Plan) {
  begin(plan)
  (@scene, @known_seeds) = (none, @world.experiment.plan.seeds)
}

// ## Growing

pub fn toggle_playing() { @is_playing = not @is_playing }

pub fn set_speed(notch: Int) { @speed = notch }

pub fn step() {
  @is_playing = false
  @world.step()
}

pub fn refill() {
  if not @can_refill { return }
  remember(bookmark())
  @world.refill(refill_size)
}

// ## Seeds and walls

pub fn plant(x: F64, y: F64) {
  (before, at) = (bookmark(), @world.camera.place_under(x, y))
  if @world.plant(at) { remember(before) } else { toasts.show("There's no room for a seed there.") }

  mention_rewinding(before.recipe.generation, "so that the seed has room to grow")
}

// Positions are in pixels. The first is only used if this is the start of a wall.
pub fn extend_wall(from_x: F64, from_y: F64, x: F64, y: F64) {
  to = @world.point_near(@world.camera.place_under(x, y))
  if @wall_end == to { return }
  if @wall_end is none { remember(bookmark()) }
  @world.build_wall(@wall_end else @world.point_near(@world.camera.place_under(from_x, from_y)), to)
  @wall_end = to
}

pub fn finish_wall() {
  if @wall_end.take() is none { return }
  before = @world.experiment.generation()
  @world.heed_walls()
  mention_rewinding(before, "before the figure reached your wall")
}

pub fn erase_wall(x: F64, y: F64) {
  (before, camera) = (bookmark(), @world.camera)
  stretch = eraser.stretch_near(
    @world.experiment.plan,
    camera.place_under(x, y),
    camera.scale,
  ) else {
    toasts.show("There's no wall there.")
    return
  }

  remember(before)
  @world.erase_wall(stretch)
  toasts.show("Wall erased.")
  mention_rewinding(before.recipe.generation, "before that wall stopped anything")
}

fn mention_rewinding(before: Size, reason: Str) {
  now = @world.experiment.generation()
  if now < before { toasts.show("Back to generation {now}, {reason}.") }
}

// The seeds as the person last knew them. Asking for another figure, or for Undo, makes no news.
var known_seeds: List<Seed> = Scene.toothpick.plan().seeds

task mention_seeds {
  run while @wall_end is none and @known_seeds != @world.experiment.plan.seeds

  seeds = @world.experiment.plan.seeds
  for sentence in News.between(@known_seeds, seeds).sentences() { toasts.show(sentence) }
  @known_seeds = seeds
}

// ## Going back

// A key can be pressed in the middle of a drag, so this ends any wall that's being drawn. Otherwise
// Undo could bring back lace that runs through it.
fn bookmark() -> Snapshot {
  if @wall_end.take() is not none { @world.heed_walls() }
  @snapshot
}

// Whatever can be undone is someone's own work, so the tour mustn't take it away.
fn remember(moment: Snapshot) {
  history.record(moment)
  @is_touring = false
}

pub fn rewind(to: Size) {
  remember(bookmark())
  @world.rewind(min(to, @world.experiment.generation()))
}

pub fn undo() {
  moment = history.step_back(bookmark()) else return
  @world.replace(moment.recipe.plan(), moment.recipe.generation)
  (@scene, @is_touring, @known_seeds) = (moment.scene, false, moment.recipe.seeds)
}

pub fn show_paused(take experiment: Experiment, begun_from: Scene?) {
  @world.adopt(experiment)
  (@scene, @known_seeds) = (begun_from, @world.experiment.plan.seeds)
  (@is_playing, @is_touring) = (false, false)
}

// ## Looking

pub fn set_look(chosen: Look) { @look = chosen }

pub fn hold_camera(is_held: Bool) { @is_camera_held = is_held }

pub fn move_camera(motion: Motion) {
  @world.camera.move(motion)
  @is_touring = false
}

pub fn follow_figure() { @world.camera.follow() }

pub fn resize(width: F64, height: F64) { @world.camera.resize(width, height) }
