// When a flood is over, a light creeps in at each outlet and shows the tunnels behind it.
import gpu
import graphics { RenderPass }
import shading {
  Quad, Rgb, Rgba, Vec2, black, exp, random, rgb, saturate, sin, smoothstep, vec2, white,
}
import ../layout { Cell, Outlet, cell_count }
import ../sand { Sand }
import ../tracing
import ./shapes { to_line }
import ./staging { Stage, center_of, crack_x }

const glow_radius: F32 = 7
const mark_radius: F32 = 1.5

// One short piece of tunnel. `reach` is how far the light has to come to get there.
pub data Stretch { from: Vec2, to: Vec2, radius: F32, reach: F32, color: Rgb }

table color_of(outlet: Outlet) -> Rgb {
  :toe      => rgb(1, 0.42, 0.06)
  :post     => rgb(0.05, 0.7, 1)
  :molehill => rgb(1, 0.16, 0.5)
  :stump    => rgb(0.3, 0.95, 0.2)
}

pub fn stretches(ground: Sand) -> List<Stretch> {
  (served, diggers) = (cells_served(ground), tracing.diggers(ground))
  var found =
    Outlet.all.filter(outlet => ground.has_burst(outlet)).flat_map(outlet => crack(outlet))
  for cell, digger in diggers {
    stretch = Stretch {
      from: bend(ground, cell),
      to: bend(ground, ground.way_out(cell) else cell) + vec2(0, 0.01),
      radius: 0.13 * F32(served[cell]).pow(0.26),
      reach: F32(layout.clay_depth + ground.reach_of(cell)),
      color: color_of(digger),
    }

    found.push(stretch)
    if joined_cell(diggers, cell) is some(other) {
      found.push(Stretch { ..stretch, to: bend(ground, other) })
    }
  }

  found
}

// Where a cell has broken through into the tunnel of an outlet that's nearer the bank.
fn joined_cell(diggers: Map<Cell, Outlet>, cell: Cell) -> Cell? {
  digger = try diggers.get(cell)
  layout.neighbors(cell)
    .first_where(next => diggers.get(next) is some(other) and other.column < digger.column)
}

// How many cells have their way out through each one, so that a trunk is wider than its twigs.
fn cells_served(ground: Sand) -> List<Int> {
  var served = List.filled(cell_count, 1)
  for cell in reverse tracing.hollows(ground) {
    if ground.way_out(cell) is some(next) { served[next] += served[cell] }
  }

  served
}

// Cutting each corner, and then straying a little, hides the grid's steps.
fn bend(ground: Sand, cell: Cell) -> Vec2 {
  stray = vec2(random(cell), random(-cell)) - 0.5
  (center_of(cell) + center_of(ground.way_out(cell) else cell)) / 2 + stray * 0.5
}

fn crack(outlet: Outlet) -> List<Stretch> {
  middle = staging.middle_of(outlet)
  List.filled_by(layout.clay_depth, depth => {
    (top, bottom) = (-F32(depth) - 0.2, -F32(depth) - 1.2)
    (from, to) = (vec2(crack_x(middle, top), top), vec2(crack_x(middle, bottom), bottom))
    Stretch { from, to, radius: 0.35, reach: F32(depth), color: color_of(outlet) }
  })
}

// `lit` is how far the light has come.
pub fn draw(edit pass: RenderPass, stage: Stage, ground: Sand, lit: F32) {
  shown = gpu.Buffer.of(stretches(ground).filter(stretch => stretch.reach < lit))
  pass.draw_quads(
    shown,
    :screen,
    stretch => Quad.square(stretch.from, glow_radius),
    (pixel, stretch) => stretch.glow_at(pixel.position_2d(), lit),
  )
  pass.draw_quads(
    shown,
    :max,
    stretch => Quad.stroke(stretch.from, stretch.to, stretch.radius + stage.pixel),
    (pixel, stretch) => stretch.core_at(pixel.position_2d(), stage),
  )
}

// A white ring round the spot. Its dark edges set it off from a tunnel's light.
pub fn draw_mark(edit pass: RenderPass, stage: Stage, spot: Cell) {
  pass.draw_quads(
    gpu.Buffer.of([center_of(spot)]),
    :alpha,
    middle => Quad.square(middle, mark_radius * 2),
    (pixel, middle) => {
      distance = ((pixel.position_2d() - middle).length() - mark_radius).abs()
      black.mix(white, stage.cover(distance - 0.2)).with_alpha(stage.cover(distance - 0.4))
    },
  )
}

// The glow is brightest where the light has only just arrived.
fn Stretch.glow_at(self, at: Vec2, lit: F32) -> Rgba {
  distance = (at - @from).length()
  spread = exp(-distance * 1.1) * 0.2 + smoothstep(glow_radius, 0, distance).powi(2) * 0.016
  @color.opaque() * (spread * saturate(lit - @reach) * (1 + exp((@reach - lit) / 3) * 3))
}

// Pulses run along a tunnel the way that its grains went.
fn Stretch.core_at(self, at: Vec2, stage: Stage) -> Rgba {
  distance = to_line(at, @from, @to)
  pulse = saturate(sin(@reach * 0.3 + stage.time * 3)).powi(4)
  heat = smoothstep(@radius, 0, distance) * (0.4 + pulse * 0.6)
  @color.mix(white, heat).opaque() * stage.cover(distance - @radius)
}
