// What color each piece is.
import shading { Rgb, Vec2, abs, exp, fract, log2, mix, saturate, smoothstep, srgb, vec2, white }
import ./dyes { Dye, dyes }

pub table Look | label: Str | meaning: Str {
  veins        | "Veins"    | "The more that has grown from a piece, the brighter it is."
  rhythm       | "Rhythm"   | "Pieces are gold if they were laid in a surge, and blue if in a stall."
  grain        | "Grain"    | "Each piece is colored by the way that it faces."
}

// One copy of the piece, as the GPU has it. `surge` is its generation's births over the most that
// there had been until then, and `branch` is its entry in lineage.branch_sizes.
pub data Sprig { at: Vec2, rotation: Vec2, born: F32, surge: F32, dye: u32, branch: F32 = 1 }

// This is 0 for a twig, and about 1 for a trunk with thousands of pieces on it.
pub fn Sprig.weight(self) -> F32 { log2(abs(@branch)) / 12 }

// Some generations in a row. There are none in it unless they're given.
pub data Band { first: F32 = 0, last: F32 = -1 }

// The generations to pick out, in the colors that the skyline gives them.
pub data Highlight { source: Band = Band {}, echo: Band = Band {} }

// What all the pieces share in one frame. `now` is in generations, `pixel` is a pixel's width on
// the table, and `pulse` goes from 0 to 1 every few seconds.
pub data Lighting { look: Look, highlight: Highlight, now: F32, pixel: F32, pulse: F32 }

const source_color = srgb(0x63d2ff)
const echo_color = srgb(0xffb03d)
const passed_over = srgb(0x39425f)
const rhythm_dye = Dye { heart: srgb(0xffd560), body: srgb(0xf0417c), rim: srgb(0x2f48d8) }

pub fn Sprig.color(self, lighting: Lighting) -> Rgb {
  // From far away the sticks cover little of each pixel, so what should stand out needs more light.
  distance = smoothstep(0.05, 0.7, lighting.pixel)
  if lighting.highlight.echo.last > 0 { return @highlighted(lighting.highlight, distance) }

  dye = dyes[@dye % dyes.size]
  color = match lighting.look {
    :veins => @vein_color(dye, lighting, distance)
    :rhythm => rhythm_dye.at(1.02 - @surge * 1.1) * (1 + @surge * @surge * distance)
    :grain => compass_color(@rotation) * (1 + distance * 0.5)
  }

  // The newest pieces are white hot, and cool over a few generations.
  heat = exp((@born - lighting.now) / (0.6 + lighting.now * 0.004))
  color + dye.body.mix(white, 0.35) * (heat * (0.8 + distance * 6))
}

fn Sprig.vein_color(self, dye: Dye, lighting: Lighting, distance: F32) -> Rgb {
  (weight, outward) = (saturate(@weight() * 1.15), @born / (lighting.now + 8))
  hue = dye.at(
    mix(
      outward,
      0.62 + outward * 0.5 - weight * 0.85,
      0.4 + smoothstep(0.02, 0.22, lighting.pixel) * 0.6,
    )
  )
  brightness = mix(0.85 + weight * 0.6, 0.26 + weight * 2.1, distance)

  // Only the branches that still have a free end are fully lit, and a pulse runs out along them
  // all.
  vigor: F32 = if @branch > 0 { 1.2 } else { 0.7 }
  pulse = smoothstep(0.86, 0.98, fract(outward * 0.7 - lighting.pulse))
    * smoothstep(1, 0.98, fract(outward * 0.7 - lighting.pulse))
  hue * (brightness * vigor * (1 + pulse * 0.9))
}

// Each primary color has its own direction, and is strongest in the pieces that face that way.
fn compass_color(facing: Vec2) -> Rgb {
  toward =
    shading.rgb(facing.dot(vec2(1, 0)), facing.dot(vec2(-0.5, 0.87)), facing.dot(vec2(-0.5, -0.87)))
  toward.map(amount => (0.58 + amount * 0.42).powi(3))
}

fn Sprig.highlighted(self, highlight: Highlight, distance: F32) -> Rgb {
  // A single generation is a thin line, and needs much more light than a broad band does.
  brightness = 1.5 + distance * 14 / (highlight.echo.last - highlight.echo.first + 1)
  if highlight.echo.has(@born) { return echo_color * brightness }
  if highlight.source.has(@born) { source_color * brightness } else { passed_over }
}

fn Band.has(self, generation: F32) -> Bool { @first <= generation <= @last }
