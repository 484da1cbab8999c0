// The pad on which a piece is drawn. Each change starts the figure over with the new piece.
import shading { Vec2, vec2 }
import widgets/toasts
import ./lattice { Lattice, Point, Pose }
import ./piece { Piece, Stick }
import ./plane
import ./scenes
import ./session
import ./sketch
import ./surprise

// The pad reaches this many sticks from its middle.
const half_size = 3.5

live piece = session.world.experiment.plan.piece

// A stroke belongs to the pointer that began it, which is now `at` a place. `last_point` is the
// latest that it has passed over.
data Stroke { pointer: Int, at: Vec2, last_point: Point?, has_drawn: Bool = false }

var stroke: Stroke? = none

fn place_of(event: PointerEvent) -> Vec2 {
  scale = 2.0 * half_size / max(event.width, 1.0)
  vec2(F32(event.x * scale - half_size), F32(event.y * scale - half_size))
}

fn stroke_of(event: PointerEvent) -> Stroke? {
  if @stroke?.pointer == event.id { @stroke } else { none }
}

fn press(event: PointerEvent) {
  is_other_finger = @stroke is not none and stroke_of(event) is none
  if event.button != 0 or is_other_finger { return }
  at = place_of(event)
  @stroke = Stroke { pointer: event.id, at, last_point: sketch.point_at(@piece.lattice, at) }
}

// A quick hand can pass several points between two events.
fn drag(event: PointerEvent) {
  before = stroke_of(event) else return
  at = place_of(event)
  @stroke = Stroke { ..before, at }
  for point in sketch.points_along(@piece.lattice, before.at, at) { draw_to(point) }
}

fn draw_to(to: Point) {
  before = @stroke else panic("a stroke is under way")
  from = before.last_point else to
  @stroke = Stroke { ..before, last_point: to, has_drawn: before.has_drawn or from != to }
  stick = Stick { from, to }
  is_slot = from != to and sketch.slots(@piece).any(slot => slot.is_same(stick))
  if is_slot and not sketch.has_stick(@piece, stick) { toggle_stick(stick) }
}

fn lift(event: PointerEvent) {
  if stroke_of(event) is none or @stroke.take()?.has_drawn != some(false) { return }
  at = place_of(event)
  if sketch.point_at(@piece.lattice, at) is some(point) {
    if @piece.loose_ends().any(end => end.at == point) { toggle_end(point) }
  } else if sketch.slot_at(@piece, at) is some(stick) {
    toggle_stick(stick)
  }
}

pub fn cancel() { @stroke = none }

fn toggle_stick(stick: Stick) {
  changed = sketch.toggle_stick(@piece, stick)
  if changed.sticks.size > sketch.most_sticks {
    toasts.show("A piece can have up to {sketch.most_sticks} sticks.")
  } else {
    session.use_piece(changed)
  }
}

fn toggle_end(point: Point) { session.use_piece(sketch.toggle_end(@piece, point)) }

pub view Pad() {
  <section class="pad" aria-labelledby="pad-title">
    <header>
      <h2 id="pad-title">"The piece"</h2>
      <div class="segmented" role="group" aria-label="Lattice">
        for choice in Lattice.all {
          <button
            class="small"
            aria-pressed={@piece.lattice == choice}
            on.click={
              if @piece.lattice != choice {
                session.start_afresh(scenes.alone(Piece.of_walks(choice, "0")))
              }
            }
          >
            {choice.label}
          </button>
        }
      </div>
    </header>
    <Drawing/>
    <p class="muted">
      "Draw from dot to dot. Click a stick to remove it, or a loose end to mark whether it sprouts."
    </p>
    <div class="buttons">
      <button class="small" on.click={session.start_afresh(surprise.plan(Random.below(1 << 30)))}>
        "Surprise me"
      </button>
      <button
        class="small"
        on.click={session.start_afresh(scenes.alone(Piece(@piece.lattice, [])))}
      >
        "Clear"
      </button>
    </div>
  </section>
}

view Drawing() {
  <svg
    viewBox="{-half_size} {-half_size} {2.0 * half_size} {2.0 * half_size}"
    role="group"
    aria-label="Drawing pad"
    on.pointerdown={press(event)}
    on.pointermove={drag(event)}
    on.pointerup={lift(event)}
    on.pointercancel={cancel()}
  >
    for point in sketch.pad_points(@piece.lattice) key point {
      at = plane.position(@piece.lattice, point)
      <circle class="dot" cx={at.x} cy={at.y} r="0.05"/>
    }
    // This stands for the end that a copy grows from.
    <path class="parent" d="M0 0.25L-0.09 0.7V1.3H0.09V0.7Z"/>
    for stick in sketch.slots(@piece) key stick { <Slot stick={stick}/> }
    <circle class="root" r="0.2"/>
    for end in @piece.loose_ends() key end.at { <End end={end}/> }
  </svg>
}

view Slot(stick: Stick) {
  (from, to) =
    (plane.position(@piece.lattice, stick.from), plane.position(@piece.lattice, stick.to))

  <line
    x1={from.x}
    y1={from.y}
    x2={to.x}
    y2={to.y}
    role="checkbox"
    tabindex="0"
    aria-label="Stick from {stick.from.x}, {stick.from.y} to {stick.to.x}, {stick.to.y}"
    aria-checked={sketch.has_stick(@piece, stick)}
    on.keydown.space.prevent={toggle_stick(stick)}
  />
}

view End(end: Pose) {
  at = plane.position(@piece.lattice, end.at)

  <circle
    class="end"
    cx={at.x}
    cy={at.y}
    r="0.17"
    role="checkbox"
    tabindex="0"
    aria-label="Sprout at {end.at.x}, {end.at.y}"
    aria-checked={@piece.sprouts_at(end.at)}
    on.keydown.space.prevent={toggle_end(end.at)}
  />
}
