// The figure that's on the table, and each thing that a person can do to it. No other file changes
// it.
import extra/gestures { Motion }
import widgets/toasts
import ./eraser
import ./experiment { Experiment, Plan }
import ./history
import ./piece { Piece }
import ./playback
import ./recipe { Recipe }
import ./scenes { Scene, largest_supply, refill_size }
import ./seed_news
import ./snapshot { Snapshot }
import ./tint { Look }
import ./tour
import ./wall_drawing
import ./world { World }

pub var world = World(Scene.toothpick.plan())
pub var scene: Scene? = :toothpick
pub var look = Look.veins

// The camera keeps still while a pointer is down, so that a wall goes where it's drawn.
var is_camera_held = false

// Once a wall has been drawn, no piece is left that it would have stopped.
tested claim wall_drawing.is_under_way or @world.has_heeded_walls()

pub live generation = @world.experiment.generation()
pub live status = @world.experiment.status()
pub live has_rivals = (@world.experiment.plan.last_family() else 1) > 1
pub live snapshot = Snapshot { recipe: Recipe.of(@world.experiment), scene: @scene }
pub live can_refill = @world.experiment.plan.supply + refill_size <= largest_supply

// ## Each change is a step of Undo

// A key can be pressed in the middle of a drag, so this ends any wall that's being drawn. Otherwise
// Undo could bring back lace that runs through it.
fn begin_change() {
  wall_drawing.end(edit @world)
  remember(@snapshot)
}

// Whatever can be undone is someone's own work, so the tour mustn't take it away.
fn remember(before: Snapshot) {
  history.record(before)
  tour.stop()
}

// ## Another figure

type Arrival = fresh(Plan) | remembered(Recipe) | grown(Experiment)

// This is the one way to put another figure on the table. Its seeds were asked for, so they're no
// news.
fn replace_figure(take arrival: Arrival, begun_from: Scene?) {
  match take arrival {
    :fresh(plan) => start(plan)
    :remembered(recipe) => @world.replace(recipe.plan(), recipe.generation)
    :grown(experiment) => @world.adopt(experiment)
  }

  @scene = begun_from
  seed_news.take_as_known()
}

pub fn choose(chosen: Scene) {
  begin_change()
  replace_figure(:fresh(chosen.plan()), chosen)
}

// This is a step of Undo too, but it's the tour's own, so the tour goes on.
pub fn tour_to(next: Scene) {
  wall_drawing.end(edit @world)
  history.record(@snapshot)
  replace_figure(:fresh(next.plan()), next)
}

pub fn start_afresh(plan: Plan) {
  begin_change()
  replace_figure(:fresh(plan), none)
}

pub fn undo() {
  wall_drawing.end(edit @world)
  earlier = history.step_back(@snapshot) else return
  replace_figure(:remembered(earlier.recipe), earlier.scene)
  tour.stop()
}

// This makes no step of Undo, since own_figure.stet decides which figures need one.
pub fn show_paused(take experiment: Experiment, begun_from: Scene?) {
  replace_figure(:grown(experiment), begun_from)
  playback.pause()
  tour.stop()
}

// ## The same figure, from earlier on

fn start(plan: Plan) {
  @world.replace(plan.with_even_start(), 0)
  @world.step()
  @world.camera.follow()
  playback.play()
}

pub fn restart() {
  begin_change()
  start(copy @world.experiment.plan)
}

// The seeds and walls stay where they are, so that one piece can be compared with another.
pub fn use_piece(piece: Piece) {
  begin_change()
  start(Plan { ..@world.experiment.plan, piece })
  @scene = none
}

pub fn rewind(to: Size) {
  begin_change()
  @world.rewind(min(to, @generation))
}

// ## Growing

pub fn pass_time(seconds: F32, pace: F32) {
  @world.pass_time(seconds, pace)

  // The camera has to hurry too, or a fast figure would grow out of the window.
  if not @is_camera_held { @world.aim_camera(seconds * max(pace / 2, 1)) }
}

pub fn step() {
  playback.pause()
  @world.step()
}

pub fn refill() {
  if not @can_refill { return }
  begin_change()
  @world.refill(refill_size)
}

// ## Seeds and walls

// Positions are in pixels.
pub fn plant(x: F64, y: F64) {
  wall_drawing.end(edit @world)
  (before, at) = (@snapshot, @world.camera.place_under(x, y))
  if @world.plant(at) { remember(before) } else { toasts.show("There's no room for a seed there.") }

  mention_rewinding(before.recipe.generation, "so that the seed has room to grow")
}

pub fn extend_wall(from_x: F64, from_y: F64, x: F64, y: F64) {
  if not wall_drawing.is_under_way { begin_change() }
  (from, to) = (@world.camera.place_under(from_x, from_y), @world.camera.place_under(x, y))
  wall_drawing.extend(edit @world, from, to)
}

// A wall that another change cuts short just ends. This says so too, if it took the figure back.
pub fn finish_wall() {
  before = @generation
  wall_drawing.end(edit @world)
  mention_rewinding(before, "before the figure reached your wall")
}

pub fn erase_wall(x: F64, y: F64) {
  wall_drawing.end(edit @world)
  (before, at) = (@snapshot, @world.camera.place_under(x, y))
  segment = eraser.segment_near(@world.experiment.plan, at, @world.camera.scale) else {
    toasts.show("There's no wall there.")
    return
  }

  remember(before)
  @world.erase_wall(segment)
  toasts.show("Wall erased.")
  mention_rewinding(before.recipe.generation, "before that wall stopped anything")
}

fn mention_rewinding(before: Size, reason: Str) {
  if @generation < before { toasts.show("Back to generation {@generation}, {reason}.") }
}

// ## Looking

pub fn set_look(chosen: Look) { @look = chosen }

pub fn hold_camera(is_held: Bool) { @is_camera_held = is_held }

pub fn move_camera(motion: Motion) {
  @world.camera.move(motion)
  tour.stop()
}

pub fn follow_figure() { @world.camera.follow() }

pub fn resize(width: F64, height: F64) { @world.camera.resize(width, height) }
