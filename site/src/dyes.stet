// The colors of the families. Each runs from a pale heart, through its own hue, to a deep rim.
import shading { Rgb, smoothstep, srgb }

pub data Dye { heart: Rgb, body: Rgb, rim: Rgb }

pub const dyes: [Dye; _] = [
  Dye { heart: srgb(0xffe9b8), body: srgb(0xffa53d), rim: srgb(0xf53360) },
  Dye { heart: srgb(0xdcf8ff), body: srgb(0x45c4ff), rim: srgb(0x6468ff) },
  Dye { heart: srgb(0xf2ffc9), body: srgb(0x4ef0a8), rim: srgb(0x0aa3b8) },
  Dye { heart: srgb(0xffe0f2), body: srgb(0xff6fbe), rim: srgb(0x9c55ff) },
  Dye { heart: srgb(0xfffbd6), body: srgb(0xd9f04a), rim: srgb(0x0cc262) },
  Dye { heart: srgb(0xeee6ff), body: srgb(0xb08cff), rim: srgb(0x3d8bff) },
]

// `outward` goes from 0 at the heart to 1 at the rim.
pub fn Dye.at(self, outward: F32) -> Rgb {
  @heart.mix(@body, smoothstep(-0.1, 0.45, outward)).mix(@rim, smoothstep(0.4, 1.05, outward))
}

// The dye's own hue, as CSS takes it.
pub fn Dye.body_bytes(self) -> (u8, u8, u8) {
  packed = @body.opaque().to_packed()
  (u8.wrap(packed), u8.wrap(packed >> 8), u8.wrap(packed >> 16))
}
