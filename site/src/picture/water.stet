// The river, the pools and anything else that's wet on top of the land.
import graphics { RenderPass }
import shading {
  Rgba, Vec2, abs, exp, mix, noise, rgb, saturate, sin, smoothstep, transparent, vec2,
}
import ./shapes { billows }
import ./staging { Stage }
import ./surveying { Profile, Survey }

pub const shallows = rgb(0.1, 0.42, 0.52)
pub const foam = rgb(0.8, 0.92, 0.95)
const deeps = rgb(0.012, 0.085, 0.14)

pub fn draw(edit pass: RenderPass, stage: Stage, survey: Survey) {
  pass.fill_with_alpha(:alpha, pixel => {
    at = pixel.position_2d()
    color_at(at, survey.profile(at.x), stage)
  })
}

// The wind raises waves, which are only for show, and only on deep water.
pub fn top_at(x: F32, profile: Profile, stage: Stage) -> F32 {
  swell = sin(x * 0.55 - stage.time * 2.6) * 0.6 + sin(x * 1.3 - stage.time * 3.7) * 0.3
  profile.level
    + swell * (0.06 + smoothstep(6, 18, profile.level - profile.land) * (0.3 + stage.storm * 0.3))
}

fn color_at(at: Vec2, profile: Profile, stage: Stage) -> Rgba {
  depth = top_at(at.x, profile, stage) - at.y
  if depth < -0.5 or at.y < profile.land - 1 { return transparent }

  swirls =
    billows(vec2(at.x * 0.1 - stage.time * 0.25, at.y * 0.3 + sin(at.x * 0.2 + stage.time) * 0.2))
  rays = noise(vec2((at.x - depth * 0.4) * 0.4, stage.time * 0.5)).powi(3) * exp(-depth / 9)
  body = deeps.mix(shallows, exp(-max(depth, 0) / 8)) * (0.7 + swirls * 0.6 + rays * 0.7)

  rush = smoothstep(2, 9, abs(profile.speed))
  froth = noise(vec2(at.x * 0.7 - stage.time * 9 * shading.sign(profile.speed), depth * 2.2))
  whiteness =
    smoothstep(0.3, 0.08, depth) * 0.6 + smoothstep(0.45, 0.9, froth) * rush * exp(-depth / 2.5)
  stage.lit(body.mix(foam, saturate(whiteness))).with_alpha(
    stage.cover(-depth) * mix(0.8, 0.97, smoothstep(7, 20, profile.level - profile.land))
  )
}
