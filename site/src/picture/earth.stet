// The cut face of the land: turf, the bank, the clay, the sand and the rock beneath them.
import graphics { RenderPass }
import shading {
  Rgb, Rgba, Vec2, abs, floor, fract, mix, noise, rgb, saturate, sin, smoothstep, transparent, vec2,
}
import ../layout
import ./shapes { billows, stone_at, tile_random }
import ./staging { Stage, sand_bottom, sand_top }
import ./surveying { Survey }

pub fn draw(edit pass: RenderPass, stage: Stage, survey: Survey) {
  pass.fill_with_alpha(:alpha, pixel => color_at(pixel.position_2d(), stage, survey))
}

fn color_at(at: Vec2, stage: Stage, survey: Survey) -> Rgba {
  depth = survey.profile(at.x).land - at.y
  if depth < -1.5 { return transparent }

  cut = if at.y < sand_top + 1 {
    underground(at, stage, survey)
  } else {
    clay_and_bank(at, depth, survey)
  }

  if at.x < F32(layout.crest_start) - 1.5 {
    return stage.lit(with_paving(cut, at, depth)).with_alpha(stage.cover(-depth))
  }

  turf = rgb(0.04, 0.12, 0.02).mix(rgb(0.26, 0.42, 0.06), smoothstep(0.9, -0.9, depth))
  is_turf = stage.cover(depth - 0.5 - noise(at * 1.6) * 0.6)
  stage.lit(cut.mix(turf, is_turf))
    .with_alpha(stage.cover(-depth - grass_height(at.x, -depth, stage)))
}

// The blades bend with the wind, and more so toward their tips.
fn grass_height(x: F32, height: F32, stage: Stage) -> F32 {
  wind = (0.5 + sin(stage.time * 2.6 - x * 0.3) * 0.3) * (0.3 + stage.storm)
  blade = (x - max(height, 0).powi(2) * wind) * 2.6
  (1 - abs(fract(blade) - 0.5) * 2) * (0.25 + tile_random(vec2(blade, 0)).powi(3))
}

fn clay(at: Vec2) -> Rgb {
  beds = noise(vec2(at.x * 0.05, at.y * 1.3 + noise(at * 0.12) * 2))
  rgb(0.11, 0.052, 0.03).mix(rgb(0.21, 0.095, 0.045), beds) * (0.9 + noise(at * 2.5) * 0.2)
}

fn clay_and_bank(at: Vec2, depth: F32, survey: Survey) -> Rgb {
  // The bank was built in layers, and is darker where the river has soaked into it.
  layer = at.y / 2.6 + noise(at * 0.15) * 0.5
  fill = rgb(0.24, 0.13, 0.06).mix(rgb(0.34, 0.2, 0.09), tile_random(vec2(0, layer)))
    * (0.75 + fract(layer) * 0.15 + billows(at * 1.4) * 0.35)
  soaked_to = survey.profile(4).level * saturate((F32(layout.bank_toe) - at.x) / 36).pow(0.8)
  bank =
    fill.mix(fill * rgb(0.55, 0.62, 0.75), smoothstep(1, -1.5, at.y - soaked_to + noise(at * 0.5)))

  roots = smoothstep(0.045, 0, abs(noise(at * vec2(1.1, 0.3)) - 0.5)) * smoothstep(3.6, 0.5, depth)
  topsoil = mix(0.45, 1, smoothstep(0.5, 3, depth))
  clay(at).mix(bank, smoothstep(-0.6, -0.3, at.y + noise(at * 0.4) * 0.6)) * (topsoil + roots * 0.9)
}

// Stones face the bank on the river's side.
fn with_paving(behind: Rgb, at: Vec2, depth: F32) -> Rgb {
  if depth > 4 or at.y < sand_top { return behind }

  stone = stone_at(at * 0.7)
  middle_depth = depth + (stone.offset.y - stone.offset.x) / 0.7
  if middle_depth > 1.9 { return behind }
  rgb(0.2, 0.21, 0.22)
    * ((0.6 + stone.shade * 0.7 + stone.offset.y * 0.6) * smoothstep(-0.06, 0.16, stone.gap))
}

fn underground(at: Vec2, stage: Stage, survey: Survey) -> Rgb {
  above_rock = at.y - sand_bottom + billows(vec2(at.x / 9, 0)) * 2.5
  if above_rock < -0.3 { return rock(at) }

  ragged = vec2(noise(at * 0.5), noise(at * 0.5 + 40)) - 0.5
  blurred_clay = (
    survey.patch(at + ragged + vec2(0.6, 0.25)).clay
      + survey.patch(at + ragged - vec2(0.6, 0.25)).clay
  ) / 2
  is_roofed = smoothstep(-1, 0, at.x - F32(layout.riverbed_columns))
  roof = stage.cover(sand_top - at.y + noise(at * 0.6) * 0.6) * is_roofed
  shadow = 1 - smoothstep(-3, 0.5, at.y - sand_top) * is_roofed * 0.3
  (sand(at, survey.patch(at).head) * shadow)
    .mix(clay(at), max(smoothstep(0.38, 0.5, blurred_clay), roof))
    .mix(rock(at), stage.cover(above_rock))
}

// Sand turns from gold to sea green as the pressure in it rises.
fn sand(at: Vec2, head: F32) -> Rgb {
  bed = at.y / 4.5 + billows(at * vec2(0.025, 0.06)) * 2.5
  luck = tile_random(vec2(3, bed))
  ripples = sin((at.y + at.x * (luck - 0.5) * 0.7) * 6 + noise(at * 0.4) * 4)
  grains = noise(at.rotate(vec2(3.2, 2.1))) + noise(at.rotate(vec2(1.3, 5.7)))
  color = rgb(0.68, 0.37, 0.11).mix(rgb(0.035, 0.15, 0.18), 1 - saturate(1 - head / 19).pow(1.4))
  color * (0.62 + luck * 0.16 + ripples * 0.035 + grains * 0.24)
    * mix(1, 0.62, smoothstep(sand_top, sand_bottom, at.y))
}

fn rock(at: Vec2) -> Rgb {
  stone = stone_at(at * vec2(0.2, 0.36))
  relief = (0.6 + stone.shade * 0.5 + stone.offset.y * 0.5) * smoothstep(-0.15, 0.14, stone.gap)
  rgb(0.042, 0.045, 0.056) * (relief * mix(1, 0.3, smoothstep(0, 16, sand_bottom - at.y)))
}
