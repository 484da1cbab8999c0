// The cloth that the figure lies on, with a dot at each point of the lattice.
import graphics { RenderPass }
import shading { noise, smoothstep, srgb, vec2 }
import ./lattice { Lattice }
import ./plane

const lit_cloth = srgb(0x151c31)
const dim_cloth = srgb(0x080b16)
const dot = srgb(0x39466b)

pub fn draw(edit pass: RenderPass, lattice: Lattice, pixel: F32) {
  axis = plane.second_axis(lattice)
  closeness = smoothstep(0.16, 0.04, pixel)
  pass.fill(fragment => {
    weave = 0.93 + noise(vec2(fragment.x, fragment.y) * 0.8) * 0.14
    cloth = lit_cloth.mix(dim_cloth, smoothstep(0, 0.75, (fragment.uv - 0.5).length())) * weave
    distance = plane.offset_from_point(axis, fragment.position_2d()).length()
    cloth.mix(dot, smoothstep(pixel, -pixel, distance - 0.015 - pixel * 0.7) * closeness)
  })
}
