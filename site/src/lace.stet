// The pieces, as the GPU keeps and draws them. Close up they're sticks of wood. From far away they
// blend into lace, and those from which the most has grown stand out as its veins.
import gpu
import graphics { RenderPass }
import shading {
  Quad, Rgb, Rgba, Vec2, abs, log2, mix, noise, saturate, smoothstep, sqrt, vec2, white,
}
import ./dyes { dyes }
import ./lineage
import ./piece { Piece }
import ./plane
import ./world { World }

// One copy of the piece. `branch` is its entry in lineage.branch_sizes.
data Sprig { at: Vec2, rotation: Vec2, born: F32, dye: u32, branch: F32 = 1 }

pub type Lace { sprigs: gpu.Buffer<Sprig>, edition: Int = -1, generation: Size = 0 }

pub fn Lace.new() -> Lace { Lace { sprigs: gpu.Buffer.of(List<Sprig>()) } }

// Only the new pieces and the branches' sizes are sent, since the rest is on the GPU already.
pub fn Lace.catch_up(edit self, world: World) {
  if @edition != world.edition { self = Lace { ..Lace(), edition: world.edition } }
  if @generation == world.experiment.generation() { return }

  kept = @sprigs.size
  added = gpu.Buffer.of(sprigs_since(world, @generation, kept))
  branches = gpu.Buffer.of(lineage.branch_sizes(world.experiment.figure))
  @sprigs = gpu.Buffer.filled_by(branches.size, k => {
    sprig = if k < kept { @sprigs.items()[k] } else { added.items()[k - kept] }
    Sprig { ..sprig, branch: branches.items()[k] }
  })

  @generation = world.experiment.generation()
}

fn sprigs_since(world: World, generation: Size, first: Size) -> List<Sprig> {
  (figure, lattice) = (world.experiment.figure, world.experiment.figure.piece.lattice)
  var sprigs = List<Sprig>()
  for position in generation..figure.generation() {
    for _ in 0..figure.births[position] {
      number = first + sprigs.size
      pose = figure.laid[number].pose
      sprigs.push(Sprig {
        at: plane.position(lattice, pose.at),
        rotation: plane.rotation(lattice, pose.turn),
        born: F32(position + 1),
        dye: u32(world.lineage.dyes[number] % dyes.size),
      })
    }
  }

  sprigs
}

// One stick of the piece. Each end is pointed if it sprouts, and round if it doesn't.
data Spoke { from: Vec2, to: Vec2, is_from_pointed: Bool, is_to_pointed: Bool }

fn spokes(piece: Piece) -> List<Spoke> {
  piece.sticks.map(stick => Spoke {
    from: plane.position(piece.lattice, stick.from),
    to: plane.position(piece.lattice, stick.to),
    is_from_pointed: piece.sprouts_at(stick.from),
    is_to_pointed: piece.sprouts_at(stick.to),
  })
}

// What all the pieces share in one frame. `now` is in generations, and `pixel` is a pixel's width
// on the table.
data Lighting { now: F32, pixel: F32 }

pub fn Lace.draw(self, edit pass: RenderPass, world: World, pixel: F32) {
  lighting = Lighting { now: F32(world.experiment.generation()) + world.unfolded, pixel }
  for spoke in spokes(world.experiment.figure.piece) {
    pass.draw_quads(
      @sprigs,
      :alpha,
      sprig => sprig.quad(spoke, lighting),
      (fragment, sprig) => sprig.color_at(fragment.position_2d(), spoke, lighting),
    )
  }
}

// A new piece opens out from its root.
fn Sprig.ends(self, spoke: Spoke, lighting: Lighting) -> (Vec2, Vec2) {
  opening = @rotation * max(smoothstep(0, 1, lighting.now - @born), 0.01)
  (@at + spoke.from.rotate(opening), @at + spoke.to.rotate(opening))
}

// This is 0 for a twig, and about 1 for a trunk with thousands of pieces on it.
fn Sprig.weight(self) -> F32 { log2(abs(@branch)) / 12 }

// From far away the trunks are kept wide enough to see.
fn Sprig.radius(self, lighting: Lighting) -> F32 {
  0.075 + @weight() * 0.03 + @weight() * @weight() * min(lighting.pixel, 1.5) * 0.5
}

fn Sprig.quad(self, spoke: Spoke, lighting: Lighting) -> Quad {
  (from, to) = @ends(spoke, lighting)
  Quad.stroke(from, to, @radius(lighting) + lighting.pixel * 1.2)
}

fn Sprig.color_at(self, at: Vec2, spoke: Spoke, lighting: Lighting) -> Rgba {
  (from, to) = @ends(spoke, lighting)
  length = (to - from).length()
  forward = (to - from) / length
  (along, across) = ((at - from).dot(forward), (at - from).dot(forward.perpendicular()))

  // The details of a stick would only shimmer when it's small, so they fade out.
  closeness = smoothstep(0.2, 0.05, lighting.pixel)
  radius = @radius(lighting) * mix(1, spoke.taper(along, length), closeness)
  distance = vec2(along - shading.clamp(along, 0, length), across).length()
  wood = shade_of_wood(vec2(along, across / radius), forward, @at)
  color = @color(lighting) * mix(1, wood, closeness)
  color.with_alpha(coverage(distance, radius, lighting.pixel))
}

fn Spoke.taper(self, along: F32, length: F32) -> F32 {
  from_start = if @is_from_pointed { along } else { 1 }
  from_end = if @is_to_pointed { length - along } else { 1 }
  blunt = 1 - saturate(min(from_start, from_end) / 0.6)
  1 - 0.85 * blunt * blunt
}

// A round stick with a grain, lit from the top left. `on_stick.y` goes from -1 to 1 across it.
fn shade_of_wood(on_stick: Vec2, forward: Vec2, seed: Vec2) -> F32 {
  side = shading.clamp(on_stick.y, -1, 1)
  facing =
    side * forward.perpendicular().dot(vec2(-0.42, -0.5)) + sqrt(max(1 - side * side, 0)) * 0.76
  grain = noise(vec2(on_stick.x * 1.5, side * 3.5) + seed * 7.3)
  (0.16 + saturate(facing) * 0.8 + saturate(facing).powi(12) * 0.35) * (0.8 + grain * 0.4)
}

// How much of a pixel a line covers. One that's thinner than a pixel gets fainter and not thinner,
// which keeps fine lace from breaking up into moiré.
pub fn coverage(distance: F32, radius: F32, pixel: F32) -> F32 {
  blur = pixel * 1.2
  smoothstep(-blur, blur, radius - distance) - smoothstep(-blur, blur, -radius - distance)
}

fn Sprig.color(self, lighting: Lighting) -> Rgb {
  dye = dyes[@dye % dyes.size]
  outward = @born / (lighting.now + 8)
  vigor: F32 = if @branch > 0 { 1.15 } else { 0.6 }
  color = dye.at(outward).mix(dye.heart, saturate(@weight() - 0.45) * 0.7)
    * (vigor * (0.75 + @weight() * 0.6))

  // The newest pieces are white hot, and cool over a few generations.
  heat = (-(lighting.now - @born) / (0.6 + lighting.now * 0.008)).exp()
  color + dye.body.mix(white, 0.5) * (heat * (0.8 + min(lighting.pixel, 0.6) * 7))
}
