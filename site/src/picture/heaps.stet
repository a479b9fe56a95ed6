// The sand that has come up at the outlets. Each grain rolls downhill until it can rest, so a heap
// fills its ring, whatever shape that is, before it runs over the lower wall.
import gpu
import graphics { RenderPass }
import shading { Quad, Rgba, Vec2, mix, noise, rgb, sin, smoothstep, vec2 }
import ../layout { Column, Outlet, columns, slot_width }
import ../valley { Valley }
import ./shapes { box_quad }
import ./staging { Stage }

// The depth that one grain adds to a column.
const grain_depth: F32 = 0.13

// A grain rolls on to a column that's this much lower.
const steepest_step = grain_depth * 2.5

// A greater step than this is the side of a wall, and isn't smoothed over.
const wall_step: F32 = 1

// Sand is drawn this far into what it lies on, to cover the turf.
const footing: F32 = 0.3

// Each column's sand lies between its bed, which is the land or the top bag, and its top.
pub type Heaps { beds: List<F32>, tops: List<F32> }

// `landed` has the number of grains on each outlet's heap.
pub fn Heaps.new(world: Valley, landed: [Int]) -> Heaps {
  beds = List.filled_by(columns, column => F32(bed_of(world, column)))
  var heaps = Heaps { beds, tops: beds }
  for at, outlet in Outlet.all {
    for _ in 0..landed[at] { heaps.drop_grain(outlet.column) }
  }

  heaps
}

// The sand came up before any cap was laid, so it lies behind the cap and not on top.
fn bed_of(world: Valley, column: Column) -> F64 {
  is_on_outlet = Outlet.all.any(outlet => outlet.slot() == column / slot_width)
  if is_on_outlet { world.surface.land[column] } else { world.surface.bed(column, world.bags) }
}

fn Heaps.drop_grain(edit self, from: Column) {
  var column = from
  loop {
    (left, right) = (beside(column, -1), beside(column, 1))
    lower = if @tops[left] <= @tops[right] { left } else { right }
    if not (@tops[column] - @tops[lower] > steepest_step) { break }
    column = lower
  }

  @tops[column] += grain_depth
}

fn beside(column: Column, step: Int) -> Column { Column.of(column + step) else column }

pub fn Heaps.height(self, outlet: Outlet) -> F32 { @tops[outlet.column] }

// One column of sand, from `x` onward. `left` and `right` are the heights of its top corners.
data Strip { x: F32, bed: F32, left: F32, right: F32, pool: F32 }

fn Heaps.corner(self, column: Column, step: Int) -> F32 {
  (own, next) = (@tops[column], @tops[beside(column, step)])
  if (own - next).abs() > wall_step { own } else { (own + next) / 2 }
}

fn Heaps.strips(self, world: Valley) -> List<Strip> {
  var strips = List<Strip>()
  for column in 0..columns {
    if @tops[column] == @beds[column] { continue }
    strips.push(Strip {
      x: F32(column),
      bed: @beds[column],
      left: @corner(column, -1),
      right: @corner(column, 1),
      pool: F32(world.surface.level(column, world.bags)),
    })
  }

  strips
}

pub fn Heaps.draw(self, edit pass: RenderPass, stage: Stage, world: Valley) {
  pass.draw_quads(
    gpu.Buffer.of(@strips(world)),
    :alpha,
    strip => strip.quad(),
    (pixel, strip) => strip.color_at(pixel.position_2d(), stage),
  )
}

fn Strip.quad(self) -> Quad {
  box_quad(vec2(@x, @bed - footing), vec2(@x + 1, max(@left, @right) + 1))
}

fn Strip.color_at(self, at: Vec2, stage: Stage) -> Rgba {
  under = mix(@left, @right, at.x - @x) - at.y
  texture = 0.7 + sin(under * 9) * 0.06 + noise(at * 5) * 0.3 + smoothstep(0.5, 0, under) * 0.25
  color = rgb(1, 0.62, 0.2).mix(rgb(0.62, 0.47, 0.2), smoothstep(0.2, -0.2, at.y - @pool))
  stage.lit(color * texture).with_alpha(stage.cover(-under))
}
