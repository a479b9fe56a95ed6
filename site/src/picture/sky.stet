// The sky and the distant country.
import graphics { RenderPass }
import shading {
  Rgb, Vec2, abs, direction, exp, floor, fract, mix, noise, rgb, saturate, sin, smoothstep, sqrt,
  vec2,
}
import ./shapes { billows, tile_random, to_box, to_line, to_oval }
import ./staging { Stage }

const sun_at = vec2(104, 27)
const moon_at = vec2(97, 26)

pub fn draw(edit pass: RenderPass, stage: Stage) {
  pass.fill(pixel => {
    at = pixel.position_2d()
    if at.y < staging.sand_top - 1 {
      shading.black
    } else {
      with_country(air(at, stage), at, stage)
    }
  })
}

// Rain falls in slanting lanes, and more of them fill as the storm builds.
pub fn draw_rain(edit pass: RenderPass, stage: Stage) {
  pass.fill_with_alpha(:alpha, pixel => {
    at = pixel.position_2d()
    lane = at.x + at.y * 0.3
    luck = tile_random(vec2(lane, 0))
    fall = (at.y + stage.time * (45 + luck * 30)) / 14 + luck * 9
    is_drop = shading.step(tile_random(vec2(lane, fall)), stage.storm * 0.45)
    streak = smoothstep(0.3, 0, fract(fall)) * stage.cover(abs(fract(lane) - 0.5) - 0.04)
    stage.lit(rgb(0.8, 0.9, 1)).with_alpha(is_drop * streak * (0.12 + luck * 0.25))
  })
}

fn haze(stage: Stage) -> Rgb {
  rgb(1, 0.66, 0.36)
    .mix(rgb(0.85, 0.56, 0.24), stage.storm)
    .mix(rgb(0.022, 0.04, 0.095), stage.night)
}

fn air(at: Vec2, stage: Stage) -> Rgb {
  zenith = rgb(0.1, 0.25, 0.45)
    .mix(rgb(0.025, 0.07, 0.125), stage.storm)
    .mix(rgb(0.002, 0.005, 0.02), stage.night)
  from_sun = (at - sun_at + vec2(0, stage.night * 22)).length()
  glare = exp(-from_sun / 13) * 0.7 + smoothstep(3.6, 2.8, from_sun) * (1 - stage.storm)
  sunlight = rgb(1, 0.7, 0.36) * (glare * (1 - stage.storm * 0.5) * (1 - stage.night))
  height = 1 - exp(min(16 - at.y, 0) / 14)

  // Blending the square roots keeps the middle of the sky from turning gray.
  blend = haze(stage).map(sqrt).mix(zenith.map(sqrt), height)
  clear = blend * blend + sunlight + night_lights(at, stage) * stage.night
  with_clouds(clear, zenith, at, stage)
}

fn night_lights(at: Vec2, stage: Stage) -> Rgb {
  luck = tile_random(at / 3)
  star_at = ((at / 3).map(floor) + vec2(fract(luck * 31), fract(luck * 57)) * 0.8 + 0.1) * 3
  star = smoothstep(0.2, 0, (at - star_at).length()) * luck.powi(8)
    * (1 + sin(stage.time * 2 + luck * 400) * 0.4)
  from_moon = (at - moon_at).length()
  crescent = stage.cover(max(from_moon - 2.6, 2.4 - (at - moon_at - vec2(-1.2, 0.5)).length()))
  rgb(0.75, 0.85, 1) * (star + crescent + exp(-from_moon / 6) * 0.07)
}

// The low sun lights the clouds from beneath, wherever there's less cloud a little way down.
fn with_clouds(behind: Rgb, zenith: Rgb, at: Vec2, stage: Stage) -> Rgb {
  drifted = vec2(at.x - stage.time * 1.6, at.y * 2.8) / 34
  thickness = billows(drifted) + billows(drifted * 7) * 0.07
  underside = saturate((thickness - billows(drifted - vec2(0, 0.16))) * 4)
  edge = mix(0.58, 0.26, stage.storm) + smoothstep(44, 18, at.y) * 0.4
  color = (zenith * (1.3 - thickness)).mix(haze(stage), underside * 0.3 + (1 - stage.storm) * 0.35)
  behind.mix(color, smoothstep(edge, edge + 0.16, thickness) * 0.92)
}

fn with_country(behind: Rgb, at: Vec2, stage: Stage) -> Rgb {
  if at.y > 30 { return behind }

  hills = at.y - 13 - noise(vec2(at.x / 30, 3)) * 9 - noise(vec2(at.x / 9, 7)) * 1.5
  woods = at.y - 10.5 - billows(vec2(at.x / 7, 1)) * 4 - noise(at * 0.9) * 0.8
  village = min(to_church(at - vec2(76, 11)), to_windmill(at - vec2(131, 11), stage.time))
  far = behind
    .mix(stage.lit(rgb(0.03, 0.15, 0.32)).mix(haze(stage), 0.13), stage.cover(hills))
    .mix(
      stage.lit(rgb(0.015, 0.085, 0.125)).mix(haze(stage), 0.05),
      stage.cover(min(woods, village)),
    )
    .mix(
      stage.lit(rgb(0.012, 0.055, 0.05)).mix(haze(stage), 0.02),
      stage.cover(to_poplars(at, stage)),
    )
  far.mix(meadows(at, stage), stage.cover(at.y - 8))
}

// Strips of farmland, which get narrower and paler toward the horizon.
fn meadows(at: Vec2, stage: Stage) -> Rgb {
  distance = 40 / max(13 - at.y, 1)
  plot =
    tile_random(vec2((at.x - 100) * distance / 190 + floor(distance * 1.3) * 0.4, distance * 1.3))
  crop =
    rgb(0.03, 0.11, 0.05).mix(rgb(0.1, 0.19, 0.05), plot) * (0.9 + noise(at * vec2(0.5, 5)) * 0.2)
  stage.lit(crop).mix(haze(stage), distance * 0.01)
}

fn to_poplars(at: Vec2, stage: Stage) -> F32 {
  luck = tile_random(vec2(at.x / 4.5, 5))
  if noise(vec2(floor(at.x / 4.5) * 0.4, 2)) < 0.5 { return 9 }

  lean = (at.y - 8) * (0.03 + sin(stage.time * 1.7 + luck * 9) * 0.03) * (0.3 + stage.storm)
  from_trunk = vec2((fract(at.x / 4.5) - 0.5) * 4.5 - lean, at.y - 8)
  to_oval(from_trunk, vec2(0, 3 + luck * 1.5), vec2(1.05, 3.3 + luck * 1.5))
    + (noise(at * 1.8) - 0.5) * 0.3
}

fn to_church(at: Vec2) -> F32 {
  spire = max(abs(at.x) - (14 - at.y) * 0.2, 7.5 - at.y)
  min(min(to_box(at, vec2(0, 4), vec2(1.1, 4)), spire), to_box(at, vec2(3.5, 2), vec2(3, 2.6)))
}

fn to_windmill(at: Vec2, time: F32) -> F32 {
  tower = max(abs(at.x) - 2 + at.y * 0.13, at.y - 8.6 + abs(at.x) * 0.6)
  turned = (at - vec2(0, 7.6)).rotate(direction(time * 0.7))
  blades = min(
    to_box(turned.abs(), vec2(3.2, 0), vec2(2, 0.38)),
    to_box(turned.abs(), vec2(0, 3.2), vec2(0.38, 2)),
  )
  spars = max(min(abs(turned.x), abs(turned.y)) - 0.1, turned.length() - 2)
  min(tower, min(blades, spars))
}
