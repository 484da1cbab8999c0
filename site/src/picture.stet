// Draws a frame: the table and all that's on it, and then a glow over the bright parts.
import browser
import graphics { Frame, Texture }
import shading { Rgb, black, direction, transparent, vec2 }
import ./backdrop
import ./lace { Lace }
import ./marks
import ./tint { Highlight, Lighting, Look }
import ./world { World }

const pulse_seconds = 7.0

pub fn draw(canvas: HTMLCanvasElement, world: World, lace: Lace, look: Look, highlight: Highlight) {
  var frame = Frame.new(canvas)
  view = world.camera.view()
  pixel = view.size.y / F32(frame.height)
  now = F32(world.experiment.generation()) + world.unfolded
  lighting = Lighting { look, highlight, now, pixel, pulse: F32(world.time / pulse_seconds % 1.0) }
  scene = frame.render_to_texture(frame.width, frame.height, transparent, (edit pass) => {
    pass.camera = view
    backdrop.draw(edit pass, world.experiment.figure.piece.lattice, pixel)
    marks.draw_mirrors(edit pass, world, pixel)
    lace.draw(edit pass, world.experiment.plan.piece, lighting)
    marks.draw_walls(edit pass, world, pixel)
    marks.draw_free_ends(edit pass, world, pixel)
    marks.draw_seeds(edit pass, world, pixel)
  })

  near_glow = blurred(edit frame, blurred(edit frame, scene, 2), 2)
  far_glow = blurred(edit frame, blurred(edit frame, near_glow, 2), 2)
  frame.render_to_screen(black, (edit pass) => pass.fill(fragment => {
    glow =
      fragment.sample(near_glow, fragment.uv) * 0.12 + fragment.sample(far_glow, fragment.uv) * 0.09
    develop((fragment.sample(scene, fragment.uv) + glow).rgb())
  }))
}

const blur_samples = 8

fn blurred(edit frame: Frame, texture: Texture, shrink: Int) -> Texture {
  (width, height) = (texture.width.ceil_div(shrink), texture.height.ceil_div(shrink))
  reach = vec2(1 / F32(width), 1 / F32(height))
  frame.render_to_texture(width, height, transparent, (edit pass) => pass.fill(fragment => {
    var sum = black
    for k in 0..blur_samples {
      offset = direction(F32(k) * 0.7854) * reach * (if k % 2 == 0 { 1.5 } else { 0.8 })
      sum += fragment.sample(texture, fragment.uv + offset).rgb()
    }

    sum / F32(blur_samples)
  }))
}

// Lets bright colors fade gently to white.
fn develop(light: Rgb) -> Rgb { light.map(amount => 1 - (amount * -1.35).exp()) }
