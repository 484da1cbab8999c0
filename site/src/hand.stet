// What the pointer does on the canvas: it pans and zooms, plants seeds, and draws walls.
import extra/gestures
import ./session

pub table Tool | label: Str | hint: Str {
  seed         | "Seed"     | "Click to plant a rival. Drag to look around, and scroll to zoom."
  wall         | "Wall"     | "Drag to build a wall."
}

pub var tool = Tool.seed

var pointers = gestures.Pointers.new()

// Fingers never lift at quite the same time, so a pinch lasts until the next touch.
var is_pinching = false

pub fn pick(chosen: Tool) { @tool = chosen }

pub fn press(event: PointerEvent) {
  if event.button != 0 { return }
  @pointers.press(event)
  @is_pinching = @pointers.count() > 1
  session.hold_camera(true)
}

// Two fingers move the table, whatever the tool is.
pub fn move(event: PointerEvent) {
  motion = @pointers.move(event) else return
  if @tool == :wall and not @is_pinching {
    session.extend_wall(motion.x - motion.dx, motion.y - motion.dy, motion.x, motion.y)
  } else {
    session.move_camera(motion)
  }
}

pub fn lift(event: PointerEvent) {
  if @pointers.lift(event) {
    match @tool {
      :seed => session.plant(event.x, event.y)
      :wall => session.extend_wall(event.x, event.y, event.x, event.y)
    }
  }

  let_go()
}

pub fn cancel(event: PointerEvent) {
  @pointers.cancel(event)
  let_go()
}

fn let_go() {
  session.finish_wall()
  session.hold_camera(@pointers.count() > 0)
}

pub fn scroll(event: PointerEvent) {
  event.prevent_default()
  session.move_camera(gestures.wheel(event, always_zooms: true))
}

pub fn press_key(event: KeyEvent) {
  size = session.world.camera.size
  motion = gestures.key(event, size.x, size.y) else return
  event.prevent_default()
  if event.key == "0" { session.follow_figure() } else { session.move_camera(motion) }
}
