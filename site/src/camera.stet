// Which part of the table is in the window. It follows the figure until someone moves it.
import shading { Camera2d, Vec2, vec2 }
import extra/gestures { Motion, Placement }

// These are in pixels to a stick.
const smallest_scale = 0.05
const largest_scale = 160.0

pub data Bounds { low: Vec2, high: Vec2 }

pub fn Bounds.around(at: Vec2) -> Bounds { Bounds { low: at, high: at } }

pub fn Bounds.including(self, at: Vec2) -> Bounds {
  Bounds { low: @low.min(at), high: @high.max(at) }
}

// `center` is the place on the table that's in the middle of the window, whose `size` is in CSS
// pixels.
pub type Camera {
  pub readonly size: Vec2 = vec2(800, 600),
  pub readonly center: Vec2 = Vec2.zero(),
  pub readonly scale: F32 = 70,
  pub readonly is_following: Bool = true,
}

pub fn Camera.new() -> Camera { Camera {} }

pub fn Camera.resize(edit self, width: F64, height: F64) {
  @size = vec2(F32(max(width, 1.0)), F32(max(height, 1.0)))
}

pub fn Camera.view(self) -> Camera2d {
  Camera2d { top_left: @center - @size / (2 * @scale), size: @size / @scale }
}

pub fn Camera.place_under(self, x: F64, y: F64) -> Vec2 {
  @view().top_left + vec2(F32(x), F32(y)) / @scale
}

pub fn Camera.pixel_of(self, at: Vec2) -> Vec2 { (at - @view().top_left) * @scale }

// Moves a little of the way toward showing all of the bounds, with a margin to grow into.
pub fn Camera.drift(edit self, bounds: Bounds, seconds: F32) {
  if not @is_following { return }
  room = @size / ((bounds.high - bounds.low) * 1.14 + 7)
  wanted = max(min(room.x, room.y), F32(smallest_scale))
  ease = 1 - (-seconds * 2.5).exp()
  @center = @center.mix((bounds.low + bounds.high) / 2, ease)
  @scale *= (wanted / @scale).pow(ease)
}

pub fn Camera.follow(edit self) { @is_following = true }

// Pans and zooms by hand, so that what's under the pointer stays under it.
pub fn Camera.move(edit self, motion: Motion) {
  corner = @view().top_left * -@scale
  var placement = Placement { x: corner.x, y: corner.y, scale: @scale }
  placement.follow(motion, smallest_scale, largest_scale)
  (x, y) = placement.point_under(@size.x / 2, @size.y / 2)
  (@center, @scale, @is_following) = (vec2(F32(x), F32(y)), F32(placement.scale), false)
}
