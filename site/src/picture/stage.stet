// The camera and the light, which everything in the picture shares.
import shading { Camera2d, Rgb, Vec2, rgb, saturate, vec2 }
import ../layout

pub const width = F32(layout.columns)
pub const sand_top = F32(-layout.clay_depth)
pub const sand_bottom = F32(-layout.clay_depth - layout.rows)

// Any window shows at least this much from top to bottom.
const least_height: F32 = 84

// `storm` and `night` run from 0.0 to 1.0, and `pixel` is a pixel's size in cells.
pub data Stage { camera: Camera2d, pixel: F32, time: F32, storm: F32, night: F32 }

// The whole cross-section is always in view. The camera's height is negative, so that y runs up.
pub fn camera_for(aspect: F32) -> Camera2d {
  height = max(width / aspect, least_height)
  bottom = sand_bottom - 6 - (height - least_height) * 0.4
  Camera2d {
    top_left: vec2((width - height * aspect) / 2, bottom + height),
    size: vec2(height * aspect, -height),
  }
}

pub fn Stage.lit(self, color: Rgb) -> Rgb {
  color * rgb(1.08, 1, 0.88).mix(rgb(0.74, 0.79, 0.86), @storm).mix(rgb(0.05, 0.075, 0.16), @night)
}

// How much of a pixel a shape covers, given the distance to its edge, which is negative inside it.
pub fn Stage.cover(self, distance: F32) -> F32 { saturate(0.5 - distance / @pixel) }
