// The weak spots: the water that climbs each crack, and the boil on top of it.
import gpu
import graphics { RenderPass }
import shading { Quad, Rgba, Vec2, abs, exp, mix, noise, rgb, saturate, sin, smoothstep, vec2 }
import ../layout { Outlet }
import ../valley { Valley }
import ./shapes { billows, box_quad }
import ./staging { Stage, crack_x, sand_top }
import ./water { foam }

// `filled` is how much of the crack has water in it. It, `strain` and `mud` run from 0.0 to 1.0.
pub data Spring { x: F32, filled: F32, strain: F32, flow: F32, mud: F32, heap: F32, pool: F32 }

pub fn Spring.new(world: Valley, outlet: Outlet, heap: F32) -> Spring {
  boil = world.boils[Int(outlet)]
  Spring {
    x: staging.middle_of(outlet),
    filled: share_filled(world, outlet),
    strain: F32(world.strain(outlet)),
    flow: F32(max(world.seepage.outflow(outlet), 0.0)),
    mud: saturate(F32(boil.grain_rate) / 4),
    heap,
    pool: F32(world.surface.level(outlet.column, world.bags)),
  }
}

fn share_filled(world: Valley, outlet: Outlet) -> F32 {
  if world.ground.has_burst(outlet) { return 1 }

  load = F32(world.uplift(outlet) / world.seal_strength(outlet))
  saturate(load) * 0.7 + F32(world.strain(outlet)) * 0.25
}

fn Spring.quad(self) -> Quad {
  box_quad(vec2(@x - 18, sand_top - 1), vec2(@x + 18, max(@pool, @heap) + 4))
}

pub fn draw_water(edit pass: RenderPass, stage: Stage, springs: gpu.Buffer<Spring>) {
  pass.draw_quads(
    springs,
    :premultiplied,
    spring => spring.quad(),
    (pixel, spring) => {
      at = pixel.position_2d()
      if at.y < spring.heap - 0.2 { spring.crack_at(at, stage) } else { spring.boil_at(at, stage) }
    },
  )
}

// A crack glows and throbs as its seal is about to give way.
fn Spring.crack_at(self, at: Vec2, stage: Stage) -> Rgba {
  wet = smoothstep(0.3, -0.3, at.y - mix(sand_top, @heap + 0.3, @filled))
  off_center = abs(at.x - crack_x(@x, at.y))
  half_width = 0.08 + noise(at * 1.3) * 0.14 + wet * (0.16 + saturate(@flow / 5) * 0.35)
  ripples = noise(vec2(at.x * 3, at.y - stage.time * 9)) * saturate(@flow)
  color =
    stage.lit(rgb(0.012, 0.006, 0.004).mix(rgb(0.1, 0.55, 0.75).mix(foam, ripples * 0.5), wet))
  inside = stage.cover(off_center - half_width) * smoothstep(-1, -0.4, at.y - sand_top)

  warning = saturate(@strain * 3) * (0.7 + sin(stage.time * 9) * 0.2) * exp(-off_center * 0.7)
    * smoothstep(4.4, 2, abs(at.y - sand_top / 2))
  (rgb(1, 0.2, 0.03).opaque() * warning).mix(color.opaque(), inside)
}

// The water wells up through its pool in a plume, and lifts a seething dome on top.
fn Spring.boil_at(self, at: Vec2, stage: Stage) -> Rgba {
  across = at.x - @x
  vigor = (@flow / (@flow + 3)).sqrt()
  top = max(@pool, @heap)
  churn = billows(vec2(across * 0.9, at.y * 0.8 - stage.time * 5))
  dome = top
    - 0.3
    + vigor * exp(-across * across / 3) * (1.6 + noise(vec2(across * 1.2, stage.time * 7)) * 1.8)
  plume = smoothstep(0.5, -0.5, abs(across) - 1.3 - (at.y - @heap) * 0.22 - churn)
  near_top = smoothstep(1.6, 0, dome - at.y)

  color = rgb(0.25, 0.68, 0.85)
    .mix(rgb(0.85, 0.52, 0.16), @mud * 0.7)
    .mix(foam, smoothstep(0.6, 1, churn + near_top * 0.4))
  stage.lit(color).opaque()
    * (stage.cover(at.y - dome) * plume * saturate(vigor * 2.5) * saturate(0.2 + churn + near_top))
}
