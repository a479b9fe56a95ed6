// Patterns, and distances to simple shapes. A distance is negative inside its shape.
import shading { Quad, Vec2, Vec3, abs, floor, noise, random, saturate, vec2 }

pub fn box_quad(low: Vec2, high: Vec2) -> Quad { Quad.rectangle((low + high) / 2, high - low, 0) }

pub fn to_box(at: Vec2, center: Vec2, half: Vec2) -> F32 {
  outside = (at - center).abs() - half
  outside.max(Vec2.zero()).length() + min(max(outside.x, outside.y), 0)
}

pub fn to_line(at: Vec2, from: Vec2, to: Vec2) -> F32 {
  along = saturate((at - from).dot(to - from) / max((to - from).length_squared(), 1e-6))
  (at - from.mix(to, along)).length()
}

pub fn to_oval(at: Vec2, center: Vec2, half: Vec2) -> F32 {
  (((at - center) / half).length() - 1) * min(half.x, half.y)
}

// Noise at three scales. Rotating by a long vector also scales, and hides the noise's grid.
pub fn billows(at: Vec2) -> F32 {
  noise(at) * 0.56
    + noise(at.rotate(vec2(1.7, 1.2))) * 0.29
    + noise(at.rotate(vec2(1.9, 4.6))) * 0.15
}

// A random number that's the same all over a unit square.
pub fn tile_random(at: Vec2) -> F32 {
  random(
    floor(at.x).to_int_clamped(-30_000, 30_000) * 7919 + floor(at.y).to_int_clamped(-30_000, 30_000)
  )
}

// `gap` is how far a point is from the stone's edge, and `offset` is where it is from its middle.
pub data Stone { gap: F32, offset: Vec2, shade: F32 }

// The stone at a point, in a pavement of stones that are about one unit across.
pub fn stone_at(at: Vec2) -> Stone {
  var nearest = vec2(9, 9), second: F32 = 9, shade: F32 = 0
  for k in 0..9 {
    tile = at.map(floor) + vec2(F32(k % 3 - 1), F32(k / 3 - 1))
    luck = tile_random(tile)
    offset = at - tile - vec2(luck, shading.fract(luck * 61)) * 0.8 - 0.1
    second = min(second, max(offset.length(), nearest.length()))
    if offset.length() < nearest.length() { (nearest, shade) = (offset, shading.fract(luck * 17)) }
  }

  Stone { gap: second - nearest.length(), offset: nearest, shade }
}
