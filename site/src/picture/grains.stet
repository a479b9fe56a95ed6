// Each moving grain, on its way along the tunnels, up a crack and out onto a heap.
import gpu
import graphics { RenderPass }
import shading { Quad, Vec2, random, rgb, saturate, smoothstep, vec2 }
import ../layout { Outlet }
import ../sand { Sand }
import ./heaps { Heaps }
import ./staging { Stage, center_of, crack_x, sand_top }

const climb_seconds: F32 = 0.5
const fall_seconds: F32 = 1.1

// A grain that has left the ground, and hasn't yet landed in the picture.
data Spout { outlet: Outlet, number: Int, age: F32 }

// The valley's grains hop from cell to cell, and `swimming` has places that glide after them.
pub type Grains { swimming: Map<Int, Vec2> = Map(), spouts: List<Spout> = [], spouted: List<Int> }

pub fn Grains.new(ground: Sand) -> Grains {
  var grains = Grains { spouted: ground.heaps }

  // A second is time enough for every grain to reach its cell.
  grains.swim(ground, 1)
  grains
}

pub fn Grains.follow(edit self, ground: Sand, seconds: F32) {
  @swim(ground, seconds)
  for edit spout in @spouts { spout.age += seconds }

  // Fill takes from the top of a heap, which may be a grain that hasn't landed yet.
  @spouts.retain(
    spout => spout.age < climb_seconds + fall_seconds
      and spout.number < ground.heaps[Int(spout.outlet)]
  )
  for outlet in Outlet.all {
    heap = ground.heaps[Int(outlet)]
    for number in replace(edit @spouted[Int(outlet)], heap)..heap {
      @spouts.push(Spout { outlet, number, age: random(number) * seconds })
    }
  }
}

fn Grains.swim(edit self, ground: Sand, seconds: F32) {
  before = replace(edit @swimming, Map())
  for cell in 0..layout.cell_count {
    grain = ground.carried[cell] else continue
    from = before.get(grain.number) else center_of(grain.came_from)
    lane = shading.direction(F32(grain.number) * 2.4) * 0.2
    @swimming[grain.number] = from.mix(center_of(cell) + lane, saturate(seconds * 16))
  }
}

// How many grains have landed on each outlet's heap.
pub fn Grains.landed(self) -> List<Int> {
  Outlet.all.map(outlet => @spouted[Int(outlet)] - @spouts.count(spout => spout.outlet == outlet))
}

fn Spout.place(self, heap_height: F32) -> Vec2 {
  if @age < climb_seconds {
    y = shading.mix(sand_top, heap_height, @age / climb_seconds)
    return vec2(crack_x(staging.middle_of(@outlet), y), y)
  }

  flown = (@age - climb_seconds) / fall_seconds
  throw = (random(@number * 2) - 0.5) * 7
  leap = (1.5 + random(@number * 2 + 1) * 2) * 4 * flown * (1 - flown)
  slope = min(throw.abs() * 0.5, heap_height) * flown
  vec2(staging.middle_of(@outlet) + throw * flown, heap_height + leap - slope)
}

fn Grains.places(self, heaps: Heaps) -> List<Vec2> {
  @swimming.values() + @spouts.map(spout => spout.place(heaps.height(spout.outlet)))
}

pub fn Grains.draw(self, edit pass: RenderPass, stage: Stage, heaps: Heaps) {
  pass.draw_quads(
    gpu.Buffer.of(@places(heaps)),
    :alpha,
    place => Quad.square(place, 0.6),
    (pixel, place) => {
      // A dark rim sets a grain off from the sand that it came from.
      distance = (pixel.position_2d() - place).length()
      rgb(0.08, 0.03, 0)
        .mix(rgb(1, 0.8, 0.25), stage.cover(distance - 0.28))
        .with_alpha(smoothstep(0.55, 0.25, distance))
    },
  )
}
