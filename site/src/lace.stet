// The pieces, as the GPU keeps and draws them. Close up they're sticks of wood. From far away they
// blend into lace, and those from which the most has grown stand out as its veins.
import gpu
import graphics { RenderPass }
import shading { Quad, Rgba, Vec2, mix, noise, saturate, smoothstep, sqrt, vec2 }
import ./lineage
import ./piece { Piece }
import ./plane
import ./tint { Lighting, Sprig }
import ./world { World }

pub type Lace {
  sprigs: gpu.Buffer<Sprig>,
  edition: Int = -1,
  generation: Size = 0,
  walls: Size = 0,
}

pub fn Lace.new() -> Lace { Lace { sprigs: gpu.Buffer.of(List<Sprig>()) } }

// Only the new pieces and the branches' sizes are sent, since the rest is on the GPU already.
pub fn Lace.catch_up(edit self, world: World) {
  if @edition != world.edition { self = Lace { ..Lace(), edition: world.edition } }

  // A wall can take a branch's last free end.
  walls = world.experiment.plan.walls.size
  if @generation == world.experiment.generation() and @walls == walls { return }

  kept = @sprigs.size
  added = gpu.Buffer.of(sprigs_since(world, @generation, kept))
  branches = gpu.Buffer.of(lineage.branch_sizes(world.experiment.figure))
  @sprigs = gpu.Buffer.filled_by(branches.size, k => {
    sprig = if k < kept { @sprigs.items()[k] } else { added.items()[k - kept] }
    Sprig { ..sprig, branch: branches.items()[k] }
  })

  (@generation, @walls) = (world.experiment.generation(), walls)
}

fn sprigs_since(world: World, generation: Size, first: Size) -> List<Sprig> {
  (figure, lattice) = (world.experiment.figure, world.experiment.figure.piece.lattice)
  var sprigs = List<Sprig>(), peak = figure.births[..generation].max() else 0
  for position in generation..figure.generation() {
    peak = max(peak, figure.births[position])
    for _ in 0..figure.births[position] {
      number = first + sprigs.size
      pose = figure.laid[number].pose
      sprigs.push(Sprig {
        at: plane.position(lattice, pose.at),
        rotation: plane.rotation(lattice, pose.turn),
        born: F32(position + 1),
        surge: F32(figure.births[position]) / F32(peak),
        dye: u32(world.experiment.plan.dye_of(world.lineage.families[number])),
      })
    }
  }

  sprigs
}

// One stick of the piece. Each end is pointed if it sprouts, and round if it doesn't.
data Spoke { from: Vec2, to: Vec2, is_from_pointed: Bool, is_to_pointed: Bool }

fn spokes(piece: Piece) -> List<Spoke> {
  piece.sticks.map(stick => Spoke {
    from: plane.position(piece.lattice, stick.from),
    to: plane.position(piece.lattice, stick.to),
    is_from_pointed: piece.sprouts_at(stick.from),
    is_to_pointed: piece.sprouts_at(stick.to),
  })
}

pub fn Lace.draw(self, edit pass: RenderPass, piece: Piece, lighting: Lighting) {
  for spoke in spokes(piece) {
    pass.draw_quads(
      @sprigs,
      :alpha,
      sprig => quad_of(sprig, spoke, lighting),
      (fragment, sprig) => color_of(sprig, fragment.position_2d(), spoke, lighting),
    )
  }
}

// A new piece opens out from its root.
fn ends_of(sprig: Sprig, spoke: Spoke, lighting: Lighting) -> (Vec2, Vec2) {
  opening = sprig.rotation * max(smoothstep(0, 1, lighting.now - sprig.born), 0.01)
  (sprig.at + spoke.from.rotate(opening), sprig.at + spoke.to.rotate(opening))
}

// From far away the trunks are kept wide enough to see.
fn radius_of(sprig: Sprig, lighting: Lighting) -> F32 {
  0.075 + sprig.weight() * 0.03 + sprig.weight() * sprig.weight() * min(lighting.pixel, 1.5) * 0.38
}

fn quad_of(sprig: Sprig, spoke: Spoke, lighting: Lighting) -> Quad {
  (from, to) = ends_of(sprig, spoke, lighting)
  Quad.stroke(from, to, radius_of(sprig, lighting) + lighting.pixel * 1.2)
}

fn color_of(sprig: Sprig, at: Vec2, spoke: Spoke, lighting: Lighting) -> Rgba {
  (from, to) = ends_of(sprig, spoke, lighting)
  length = (to - from).length()
  forward = (to - from) / length
  (along, across) = ((at - from).dot(forward), (at - from).dot(forward.perpendicular()))

  // The details of a stick would only shimmer when it's small, so they fade out.
  closeness = smoothstep(0.2, 0.05, lighting.pixel)
  radius = radius_of(sprig, lighting) * mix(1, spoke.taper(along, length), closeness)
  distance = vec2(along - shading.clamp(along, 0, length), across).length()
  wood = shade_of_wood(vec2(along, across / radius), forward, sprig.at)
  color = sprig.color(lighting) * mix(1, wood, closeness)
  color.with_alpha(coverage(distance, radius, lighting.pixel))
}

fn Spoke.taper(self, along: F32, length: F32) -> F32 {
  from_start = if @is_from_pointed { along } else { 1 }
  from_end = if @is_to_pointed { length - along } else { 1 }
  blunt = 1 - saturate(min(from_start, from_end) / 0.6)
  1 - 0.85 * blunt * blunt
}

// A round stick with a grain, lit from the top left. `on_stick.y` goes from -1 to 1 across it.
fn shade_of_wood(on_stick: Vec2, forward: Vec2, seed: Vec2) -> F32 {
  side = shading.clamp(on_stick.y, -1, 1)
  facing =
    side * forward.perpendicular().dot(vec2(-0.42, -0.5)) + sqrt(max(1 - side * side, 0)) * 0.76
  grain = noise(vec2(on_stick.x * 1.5, side * 3.5) + seed * 7.3)
  (0.16 + saturate(facing) * 0.8 + saturate(facing).powi(12) * 0.35) * (0.8 + grain * 0.4)
}

// How much of a pixel a line covers. One that's thinner than a pixel gets fainter and not thinner,
// which keeps fine lace from breaking up into moiré.
pub fn coverage(distance: F32, radius: F32, pixel: F32) -> F32 {
  blur = pixel * 1.2
  smoothstep(-blur, blur, radius - distance) - smoothstep(-blur, blur, -radius - distance)
}
