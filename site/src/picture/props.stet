// The farm, its animals and the things on the river. None of them affects the flood.
import gpu
import graphics { RenderPass }
import shading { Vec2, cos, sin, vec2 }
import ../layout { Column, Outlet }
import ../valley { Valley }
import ./drawings { Drawing }
import ./shapes { box_quad }
import ./staging { Stage, middle_of }
import ./surveying { Profile }
import ./water

// `at` is the middle of its foot, and a negative `facing` turns it to the left.
data Prop { drawing: Drawing, at: Vec2, facing: F32 = 1 }

pub fn draw(edit pass: RenderPass, stage: Stage, world: Valley) {
  pass.draw_quads(
    gpu.Buffer.of(on_the_farm(world, stage) + on_the_river(world, stage)),
    :premultiplied,
    prop => box_quad(prop.at - prop.drawing.extent(), prop.at + prop.drawing.extent()),
    (pixel, prop) => {
      at = (pixel.position_2d() - prop.at) * vec2(prop.facing, 1)
      prop.drawing.color_at(at, stage)
    },
  )
}

fn on_the_farm(world: Valley, stage: Stage) -> List<Prop> {
  List.filled_by(3, number => sheep(world, stage, F32(number))) + [
    Prop { drawing: :house, at: vec2(F32(layout.house_column), 0.6) },
    Prop { drawing: :fence, at: vec2(middle_of(:post) + 1.5, 0.3) },
    Prop { drawing: :molehill, at: vec2(middle_of(:molehill), 0) },
    Prop { drawing: :stump, at: vec2(middle_of(:stump) + 2, 0.2) },
    Prop { drawing: :farmer, at: vec2(149, max(afloat(world, stage, 149) - 3.4, 0.1)), facing: -1 },
  ]
}

// Sheep amble to and fro in the meadow, and swim if the yard floods.
fn sheep(world: Valley, stage: Stage, number: F32) -> Prop {
  stroll = stage.time * 0.06 + number * 2.4
  x = 110 + number * 14 + sin(stroll) * 6
  y = max(afloat(world, stage, 150) - 1.4, 5.6 - number * 0.4)
  Prop { drawing: :sheep, at: vec2(x, y), facing: if cos(stroll) < 0 { -1 } else { 1 } }
}

fn on_the_river(world: Valley, stage: Stage) -> List<Prop> {
  var found: List<Prop> = [Prop { drawing: :gauge, at: vec2(27, F32(world.forecast().crest())) }]
  found.push(Prop { drawing: :boat, at: vec2(18, afloat(world, stage, 18)) })
  for column in [3, 7] {
    found.push(Prop { drawing: :duck, at: vec2(F32(column), afloat(world, stage, column)) })
  }

  found
}

fn afloat(world: Valley, stage: Stage, column: Column) -> F32 {
  (land, level) = (world.surface.land[column], world.surface.level(column, world.bags))
  water.top_at(F32(column), Profile { land: F32(land), level: F32(level) }, stage)
}
