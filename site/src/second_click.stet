// When a click or a tap closes a dialog, the second of the pair would land on whatever was behind.
// This takes that one's events before any part of the page hears them.
import browser
import ./hand
import ./pad

// The most pixels between the two of a pair. A finger is less steady than a mouse.
const mouse_slip = 10.0
const finger_slip = 40.0

// A press in a dialog, or on its backdrop.
data Press { dialog: HTMLDialogElement, x: F64, y: F64 }

var first: Press? = none

// The pointer of the latest press, if the one before it closed a dialog.
var follower: Int? = none

var is_ignoring = false

pub fn listen() {
  window.on_pointerdown(event => press(event), capture: true)
  window.on_touchstart(event => filter(event), capture: true, passive: false)
  window.on_mousedown(event => count_clicks(event), capture: true)
  window.on_pointerup(event => lift(event), capture: true)
  window.on_keydown(_ => @first = none, capture: true)

  // A click that has no count came from the keyboard.
  window.on_click(event => if event.detail > 0 { lift(event) }, capture: true)
}

fn filter(event: Event) {
  if not @is_ignoring { return }
  event.stop_propagation()
  event.prevent_default()
}

fn press(event: browser.PointerEvent) {
  (@follower, @is_ignoring) = (none, false)
  if @first is some(one) and not (one.dialog.is_connected and one.dialog.open) {
    slip = if event.pointer_type == "mouse" { mouse_slip } else { finger_slip }
    is_near = (event.client_x - one.x).hypot(event.client_y - one.y) <= slip
    (@follower, @is_ignoring) = (event.pointer_id, is_near and wait_for_second.running)
  }

  if @is_ignoring { return filter(event) }
  dialog = event.target_element?.closest("dialog")
  @first = dialog.map(one => Press { dialog: one, x: event.client_x, y: event.client_y })
}

fn lift(event: Event) {
  if @first is not none and not @is_ignoring { wait_for_second() }
  filter(event)
}

action wait_for_second() {
  restart if running

  // Opening a large figure holds the page up for seconds, so the time runs from after that.
  await sleep(1ms)
  await sleep(500ms)
}

// A system may be set to allow a slower double click. The browser only says so once the figure or
// the pad has heard the press, so that has to be taken back.
fn count_clicks(event: MouseEvent) {
  if event.detail > 1 and not @is_ignoring and @follower is some(id) {
    @is_ignoring = true
    hand.cancel(PointerEvent { id })
    pad.cancel()
  }

  filter(event)
}
