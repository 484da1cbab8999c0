// What the pointer and the keys do on the canvas: they pan and zoom, plant seeds, and draw and
// erase walls.
import extra/gestures
import ./session
import ./wall_drawing

pub table Tool | label: Str | hint: Str {
  seed         | "Seed"     | "Click to plant a rival. Drag to look around, and scroll to zoom."
  wall         | "Wall"     | "Drag to build a wall."
  erase        | "Erase"    | "Click a wall to erase it. Drag to look around, and scroll to zoom."
}

pub var tool = Tool.seed

var pointers = gestures.Pointers.new()

// Fingers never lift at quite the same time, so a pinch lasts until the next touch.
var is_pinching = false

pub fn pick(chosen: Tool) {
  if chosen != @tool { finish_keyed_wall() }
  @tool = chosen
}

pub fn press(event: PointerEvent) {
  if event.button != 0 { return }
  finish_keyed_wall()
  @pointers.press(event)
  @is_pinching = @pointers.count() > 1
  session.hold_camera(true)
}

// Two fingers move the table, whatever the tool is.
pub fn move(event: PointerEvent) {
  motion = @pointers.move(event) else return
  if @tool == :wall and not @is_pinching {
    session.extend_wall(motion.x - motion.dx, motion.y - motion.dy, motion.x, motion.y)
  } else {
    session.move_camera(motion)
  }
}

pub fn lift(event: PointerEvent) {
  if @pointers.lift(event) { use_tool(event.x, event.y) }
  let_go()
}

fn use_tool(x: F64, y: F64) {
  match @tool {
    :seed => session.plant(x, y)
    :wall => session.extend_wall(x, y, x, y)
    :erase => session.erase_wall(x, y)
  }
}

pub fn cancel(event: PointerEvent) {
  @pointers.cancel(event)
  let_go()
}

fn let_go() {
  session.finish_wall()
  session.hold_camera(@pointers.count() > 0)
}

pub fn scroll(event: PointerEvent) {
  event.prevent_default()
  session.move_camera(gestures.wheel(event, always_zooms: true))
}

// ## The keys

// What Enter will do in the middle of the window.
pub live key_hint: Text = match @tool {
  :seed => "Enter plants a seed"
  :wall if wall_drawing.is_under_way => "Enter ends the wall"
  :wall => "Enter begins a wall"
  :erase => "Enter erases a wall"
}

fn press_enter() {
  (middle, is_wall_end) = (session.world.camera.size / 2, wall_drawing.is_under_way)
  use_tool(middle.x, middle.y)
  if is_wall_end { session.finish_wall() }
}

// A wall that Enter began is left as a single post if the person turns to something else.
pub fn finish_keyed_wall() {
  if @pointers.count() == 0 { session.finish_wall() }
}

pub fn press_key(event: KeyEvent) {
  if event.key == "Enter" and not event.repeat and @pointers.count() == 0 { press_enter() }
  size = session.world.camera.size
  motion = gestures.key(event, size.x, size.y) else return
  event.prevent_default()
  if event.key == "0" { session.follow_figure() } else { session.move_camera(motion) }
}
