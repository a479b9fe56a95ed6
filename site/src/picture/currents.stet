// Streaks that drift with the seepage, to show where it goes and how fast. They move on the GPU.
import gpu
import graphics { RenderPass }
import shading { Quad, Vec2, mix, random, rgb, saturate, smoothstep, vec2 }
import ./shapes { to_line }
import ./staging { Stage, sand_bottom, sand_top }
import ./surveying { Survey }

const streak_count = 3000
const life_seconds = 3

// Cells a second, for a drop in head of 1.0 from one cell to the next. A streak's speed goes by the
// square root of the drop, so that a faint seepage can still be seen.
const pace = 12

data Streak { at: Vec2, velocity: Vec2 = Vec2.zero(), age: F32, seed: u32 }

pub type Currents { streaks: gpu.Buffer<Streak> }

pub fn Currents.new() -> Currents {
  Currents {
    streaks: gpu.Buffer.filled_by(
      streak_count,
      k => new_streak(u32.wrap(k), random(-1 - k) * life_seconds),
    ),
  }
}

fn new_streak(seed: u32, age: F32) -> Streak {
  at = vec2(random(seed *% 2) * staging.width, mix(sand_top, sand_bottom, random(seed *% 2 +% 1)))
  Streak { at, age, seed }
}

pub fn Currents.drift(edit self, survey: Survey, seconds: F32) {
  @streaks.each((_, edit streak) => {
    slope = downhill(survey, streak.at)
    streak.velocity = slope.normalize_or_zero() * (slope.length().sqrt() * pace)
    streak.at += streak.velocity * seconds
    streak.age += seconds

    patch = survey.patch(streak.at)
    if streak.age > life_seconds
        or patch.clay > 0.05
        or patch.hollow > 0.5
        or streak.at.y > sand_top {
      streak = new_streak(streak.seed +% streak_count, 0)
    }
  })
}

fn downhill(survey: Survey, at: Vec2) -> Vec2 {
  (across, up) = (vec2(0.5, 0), vec2(0, 0.5))
  vec2(
    survey.patch(at - across).head - survey.patch(at + across).head,
    survey.patch(at - up).head - survey.patch(at + up).head,
  )
}

fn Streak.tail(self) -> Vec2 { @at - @velocity * 0.5 - vec2(0.01, 0) }

pub fn Currents.draw(self, edit pass: RenderPass, stage: Stage, survey: Survey) {
  pass.draw_quads(
    @streaks,
    :alpha,
    streak => Quad.stroke(streak.tail(), streak.at, 0.1 + stage.pixel),
    (pixel, streak) => {
      line = stage.cover(to_line(pixel.position_2d(), streak.tail(), streak.at) - 0.1 * pixel.uv.x)
      fade = saturate(streak.age * 2) * saturate(life_seconds - streak.age)
      strength = smoothstep(0, 1.5, streak.velocity.length())

      // The sand is pale where the pressure is low, so a streak has to be dark there.
      color =
        rgb(0, 0.22, 0.55).mix(rgb(0.45, 0.9, 1.1), smoothstep(1, 7, survey.patch(streak.at).head))
      stage.lit(color).with_alpha(line * fade * strength * pixel.uv.x * 0.8)
    },
  )
}
