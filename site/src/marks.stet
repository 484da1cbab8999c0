// All that's on the table besides the pieces: mirror lines, walls, free ends and seeds.
import gpu
import graphics { RenderPass }
import math { pi }
import shading { Quad, Rgb, Vec2, abs, direction, fract, noise, saturate, sin, smoothstep, srgb }
import ./dyes { dyes }
import ./experiment { Experiment, Seed }
import ./lace { coverage }
import ./plane { distance_to_segment }
import ./symmetry { Symmetry }
import ./wall
import ./world { World }

// ## Mirror lines

const kept_mirror = srgb(0x46547e)
const lost_mirror = srgb(0xff5f85)

data MirrorLine { forward: Vec2, color: Rgb }

// A mirror that has just been lost flares up, and fades over this many generations.
const mourning: F32 = 24

pub fn draw_mirrors(edit pass: RenderPass, world: World, pixel: F32) {
  balance = world.experiment.balance
  var lines = balance.kept.filter_map(symmetry => mirror_line(world, symmetry, kept_mirror))
  for loss in balance.lost {
    fade = 1 - F32(world.experiment.generation() - loss.generation) / mourning
    if fade > 0 and mirror_line(world, loss.symmetry, lost_mirror * fade) is some(line) {
      lines.push(line)
    }
  }

  center = plane.between_points(
    world.experiment.plan.piece.lattice,
    F32(balance.center.0),
    F32(balance.center.1),
  )
  reach = (world.camera.center - center).length() + world.camera.view().size.length()
  pass.draw_quads(
    gpu.Buffer.of(lines),
    :add,
    line => Quad.stroke(center - line.forward * reach, center + line.forward * reach, pixel * 2),
    (fragment, line) => {
      offset = fragment.position_2d() - center
      dash = smoothstep(0.15, 0.25, abs(fract(offset.dot(line.forward) / (pixel * 12)) - 0.5))
      line.color.with_alpha(
        coverage(abs(offset.cross(line.forward)), pixel * 0.5, pixel) * dash * 0.6
      )
    },
  )
}

// Mirroring and then turning is the same as a mirror at half of that turn.
fn mirror_line(world: World, symmetry: Symmetry, color: Rgb) -> MirrorLine? {
  if not symmetry.is_mirror { return none }
  angle = F32(pi) * (F32(symmetry.turn) / F32(world.experiment.plan.piece.lattice.ways) - 0.5)
  MirrorLine { forward: direction(angle), color }
}

// ## Walls

const mortar = srgb(0x04060c)
const stone = srgb(0x8d99b8)

data Stroke { from: Vec2, to: Vec2 }

// All the outlines are drawn before any stone, so that segments which meet look like one wall.
pub fn draw_walls(edit pass: RenderPass, world: World, pixel: F32) {
  piece = world.experiment.plan.piece
  strokes = gpu.Buffer.of(world.experiment.plan.walls.map(one => Stroke {
    from: plane.position(piece.lattice, one.from),
    to: plane.position(piece.lattice, one.to),
  }))

  half_width = max(wall.radius(piece) - 0.1, pixel * 2.2)
  for (color, radius) in [(mortar, half_width + max(0.1, pixel * 1.5)), (stone, half_width)] {
    pass.draw_quads(
      strokes,
      :alpha,
      stroke => Quad.stroke(stroke.from, stroke.to, radius + pixel),
      (fragment, stroke) => {
        at = fragment.position_2d()
        speckle = (noise(at * 1.7) + noise(at * 9) - 1) * smoothstep(0.3, 0.05, pixel)
        edge = smoothstep(pixel, -pixel, distance_to_segment(at, stroke.from, stroke.to) - radius)
        (color * (0.7 + speckle * 0.2)).with_alpha(edge)
      },
    )
  }
}

// ## Free ends and seeds

data Bud { at: Vec2, color: Rgb }

// Each free end glows, once the piece that it's on has opened. From far away they'd only be a blur.
pub fn draw_free_ends(edit pass: RenderPass, world: World, pixel: F32) {
  brightness = smoothstep(0.16, 0.06, pixel) * smoothstep(0.6, 0.95, world.unfolded)
  if brightness == 0 { return }
  var buds = List<Bud>()
  for pose, parent in world.experiment.figure.frontier.sprouts {
    dye = world.experiment.plan.dye_of(world.lineage.families[parent else continue])
    buds.push(Bud {
      at: plane.position(world.experiment.plan.piece.lattice, pose.at),
      color: dyes[dye].heart,
    })
  }

  pass.draw_quads(
    gpu.Buffer.of(buds),
    :add,
    bud => Quad.square(bud.at, 0.5),
    (fragment, bud) => {
      nearness = saturate(1 - (fragment.position_2d() - bud.at).length() * 2)
      (bud.color * (nearness.powi(8) * 7 + nearness.powi(3) * 0.4)).with_alpha(brightness)
    },
  )
}

// A seed that was planted by hand is ringed until it's large enough to be seen.
const ringed_generations = 14

// The ring of a seed that's still to come is dashed, and has no dot in it.
data Ring { at: Vec2, color: Rgb, is_to_come: Bool }

fn ring_of(experiment: Experiment, seed: Seed) -> Ring? {
  fate = experiment.fate(seed)
  fade: F32 = match fate {
    :to_come | :waiting => 1
    :laid if seed.after > 0 => 1 - F32(experiment.generation() - seed.after) / ringed_generations
    else => 0
  }

  if fade <= 0 { return none }
  at = plane.position(experiment.plan.piece.lattice, seed.pose.at)
  Ring {
    at,
    color: dyes[experiment.plan.dye_of(seed.family)].body * (2 * fade),
    is_to_come: fate == :to_come,
  }
}

pub fn draw_seeds(edit pass: RenderPass, world: World, pixel: F32) {
  rings = world.experiment.plan.seeds.filter_map(seed => ring_of(world.experiment, seed))

  // A ring is the same size on the screen at any zoom.
  radius = (15 + sin(F32(world.time % 100.0) * F32(pi) * 2) * 1.5) / world.camera.scale
  pass.draw_quads(
    gpu.Buffer.of(rings),
    :add,
    ring => Quad.square(ring.at, radius * 1.3),
    (fragment, ring) => {
      offset = fragment.position_2d() - ring.at
      line = coverage(abs(offset.length() - radius), radius * 0.05, pixel)
      dash = smoothstep(-0.2, 0.2, sin(offset.y.atan2(offset.x) * 8))
      dot = smoothstep(radius * 0.25, radius * 0.1, offset.length())
      ring.color.with_alpha(if ring.is_to_come { line * dash } else { line + dot })
    },
  )
}
