// Each prop's picture, painted shape by shape from back to front. They all face right.
import shading {
  Rgb, Rgba, Vec2, abs, exp, fract, noise, rgb, sin, smoothstep, step, transparent, vec2,
}
import ./shapes { to_box, to_line, to_oval }
import ./staging { Stage }

const wood = rgb(0.26, 0.14, 0.06)
const soot = rgb(0.015, 0.015, 0.02)
const whitewash = rgb(0.88, 0.82, 0.7)
const red_paint = rgb(0.62, 0.06, 0.03)
const oilskin = rgb(1, 0.62, 0.02)
const lamplight = rgb(1, 0.62, 0.16)

pub type Drawing = house | farmer | sheep | fence | molehill | stump | gauge | boat | duck

// How far a drawing may reach from its origin.
pub fn Drawing.extent(self) -> Vec2 {
  match self {
    :house => vec2(9, 23)
    :gauge => vec2(4, 24)
    else => vec2(7, 7)
  }
}

// The paint on one pixel so far, which is premultiplied.
data Brush { at: Vec2, stage: Stage, paint: Rgba = transparent }

fn Brush.fill(edit self, color: Rgb, distance: F32) { @shine(@stage.lit(color), distance) }

fn Brush.shine(edit self, color: Rgb, distance: F32) {
  @paint = @paint.mix(color.opaque(), @stage.cover(distance))
}

fn Brush.lamp(edit self, distance: F32) {
  @shine(lamplight, distance)
  @paint += lamplight.with_alpha(0) * (smoothstep(3, 0, distance).powi(3) * 0.16)
}

pub fn Drawing.color_at(self, at: Vec2, stage: Stage) -> Rgba {
  var brush = Brush { at, stage }
  match self {
    :house => brush.house()
    :farmer => brush.farmer()
    :sheep => brush.sheep()
    :fence => brush.fence()
    :molehill => brush.molehill()
    :stump => brush.stump()
    :gauge => brush.gauge()
    :boat => brush.boat()
    :duck => brush.duck()
  }

  brush.paint
}

fn Brush.house(edit self) {
  at = @at
  @smoke(at - vec2(3, 14))
  @fill(wood, to_box(at, vec2(3, 12), vec2(0.7, 2)))
  @fill(
    whitewash * (0.55 + smoothstep(7.2, 5.5, at.y) * 0.4),
    to_box(at, vec2(0, 3.5), vec2(6, 3.8)),
  )
  tiles = 0.7 + fract(-at.y * 1.1) * 0.25 + noise(at * vec2(2, 1.1)) * 0.25
  @fill(rgb(0.5, 0.11, 0.04) * tiles, max(abs(at.y - 9.7) - 2.7, abs(at.x) - 7 + (at.y - 7) * 0.55))
  @fill(rgb(0.02, 0.14, 0.13), to_box(at, vec2(0, 2.2), vec2(1.1, 2.5)))

  window = vec2(abs(at.x) - 3.7, at.y - 3.7)
  @lamp(
    min(
      to_box(window.abs(), vec2(0.5, 0.6), vec2(0.4, 0.5)),
      to_oval(at, vec2(0, 9.8), vec2(0.7, 0.7)),
    )
  )
}

fn Brush.smoke(edit self, at: Vec2) {
  off_center = abs(at.x - at.y * 0.35 - sin(at.y * 0.8 - @stage.time * 2) * at.y * 0.06)
  puffs = noise(vec2(at.x, at.y - @stage.time * 2) * 0.9)
  thickness =
    smoothstep(0.6 + abs(at.y) * 0.22, 0, off_center) * smoothstep(9, 0, at.y) * step(0, at.y)
  @paint = @stage.lit(whitewash).opaque() * (thickness * puffs * 0.7)
}

fn Brush.farmer(edit self) {
  at = @at
  hand = vec2(1.6, 3.7 + sin(@stage.time * 1.3) * 0.25)
  @fill(soot, to_line(vec2(abs(at.x), at.y), vec2(0.45, 0), vec2(0.3, 2)) - 0.28)
  @fill(oilskin * 0.8, max(to_oval(at, vec2(0, 1.8), vec2(1.05, 2.6)), 1.6 - at.y))
  @fill(oilskin, to_line(at, vec2(0.1, 3.7), hand) - 0.26)
  @fill(rgb(0.8, 0.45, 0.3), to_oval(at, vec2(0.1, 4.75), vec2(0.5, 0.55)))
  @fill(
    oilskin,
    min(
      to_line(at, vec2(-0.9, 4.9), vec2(0.75, 5.15)) - 0.12,
      to_oval(at, vec2(0, 5.25), vec2(0.55, 0.36)),
    ),
  )
  @lamp(to_box(at, hand - vec2(-0.1, 0.7), vec2(0.22, 0.32)))
}

fn Brush.sheep(edit self) {
  at = @at
  @fill(soot, to_box(vec2(abs(at.x), at.y), vec2(0.65, 0.4), vec2(0.11, 0.5)))
  @fill(
    whitewash * (0.5 + at.y * 0.25),
    to_oval(at, vec2(0, 1.3), vec2(1.35, 0.8)) + (noise(at * 3) - 0.5) * 0.25,
  )
  @fill(soot, to_oval(at, vec2(1.4, 1.2 + sin(@stage.time * 0.5) * 0.45), vec2(0.48, 0.34)))
}

fn Brush.fence(edit self) {
  at = @at
  @fill(wood, to_line(at, vec2(0, 3), vec2(6, 2.2)) - 0.16)
  @fill(wood, to_line(at, vec2(0, 1.6), vec2(4.6, 0.2)) - 0.16)
  @fill(wood * 1.3, to_line(at, vec2(5.6, 0), vec2(6, 3)) - 0.26)
  @fill(wood * 1.6, to_box(at, vec2(at.y * 0.06, 1.8), vec2(0.36, 2.3)))
}

fn Brush.molehill(edit self) {
  at = @at
  mound = exp(-at.x * at.x / 3) * 2 + noise(at * 3) * 0.3 - 0.3
  @fill(wood * (0.4 + noise(at * 4) * 0.5), at.y - mound)
}

fn Brush.stump(edit self) {
  at = @at
  trunk = abs(at.x) - 1.1 - exp(-abs(at.y) * 1.5)
  splinters = at.y - 2.8 - noise(vec2(at.x * 2.5, 0)) * 1.2 - at.x * 0.3
  @fill(wood * 0.8, to_line(at, vec2(0.8, 2), vec2(2.3, 3.4)) - 0.2)
  @fill(wood * (0.5 + noise(at * vec2(4, 0.5)) * 0.9), max(trunk, splinters))
}

// A striped staff, whose red arrow is at the level that the river will reach.
fn Brush.gauge(edit self) {
  at = @at
  @fill(
    whitewash.mix(soot, step(0.5, fract(at.y / 2.5))),
    to_box(at, vec2(0, -10), vec2(0.4, 13.7)),
  )
  @fill(red_paint, max(abs(at.y) - (at.x - 0.5) * 0.5, at.x - 2.6))
}

fn Brush.boat(edit self) {
  at = @at
  sheer = at.y - 1.2 - at.x * at.x * 0.035
  @fill(wood * 1.6, to_line(at, vec2(0, 1), vec2(-3, 2.8)) - 0.12)
  @fill(
    red_paint.mix(whitewash, step(-0.35, sheer)),
    max(to_oval(at, vec2(0, 2), vec2(4.6, 2.8)), sheer),
  )
}

fn Brush.duck(edit self) {
  at = @at
  @fill(rgb(1, 0.35, 0.02), to_line(at, vec2(0.8, 1.25), vec2(1.35, 1.15)) - 0.11)
  body = min(
    to_oval(at, vec2(0, 0.25), vec2(1, 0.55)),
    to_line(at, vec2(-0.6, 0.4), vec2(-1.1, 0.8)) - 0.15,
  )
  @fill(whitewash, min(body, to_oval(at, vec2(0.62, 1.1), vec2(0.36, 0.52))))
}
