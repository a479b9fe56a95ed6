// The sandbags: on the pile, in their stacks and flying between the two.
import gpu
import graphics { Fragment, RenderPass }
import shading { Quad, Rgba, Vec2, abs, noise, random, rgb, saturate, sin, smoothstep, vec2 }
import ../bags { Bags }
import ../layout { Outlet, Slot, slot_count, slot_width }
import ../valley { Valley }
import ./staging { Stage }

const bag_size = vec2(F32(slot_width), F32(bags.bag_height))
const pile_left: F32 = 152.5
const pile_width = 6

// The pile stands farther back, so its bags look smaller.
const pile_scale: F32 = 0.62
const toss_seconds: F32 = 0.35

pub data Sack { at: Vec2, scale: F32 = 1, tilt: F32 = 0, shade: F32 = 1, alpha: F32 = 1 }

type Trip = to_stack | to_pile | blown_off

// `progress` runs from 0.0 to 1.0. A stack's lowest course is 0.
data Toss { trip: Trip, slot: Slot, course: Int, progress: F32 = 0 }

// Comparing the bags with how they were `last` tells which ones have just moved.
pub type Sacks { last: Bags, tosses: List<Toss> = [] }

pub fn Sacks.new(now: Bags) -> Sacks { Sacks { last: now } }

pub fn Sacks.follow(edit self, now: Bags, seconds: F32) {
  for edit toss in @tosses {
    toss.progress += seconds / (if toss.trip is :blown_off { 1.4 } else { toss_seconds })
  }

  @tosses.retain(toss => toss.progress < 1)

  away: Trip = if now.torn > @last.torn { :blown_off } else { :to_pile }
  for slot in 0..slot_count {
    (before, after) = (@last.stacks[slot], now.stacks[slot])
    for course in before..after { @tosses.push(Toss { trip: :to_stack, slot, course }) }
    for course in after..before { @tosses.push(Toss { trip: away, slot, course }) }
  }

  @last = now
}

fn stacked(world: Valley, slot: Slot, course: Int) -> Sack {
  land = F32(world.surface.land[slot * slot_width + 1])
  luck = random(slot * 10 + course)
  at = vec2(F32(slot) + 0.5, F32(course) + 0.5) * bag_size + vec2((luck - 0.5) * 0.4, land)
  Sack { at, tilt: (luck - 0.5) * 0.1, shade: 0.85 + random(slot - course * 99) * 0.25 }
}

fn piled(number: Int) -> Sack {
  course = number / pile_width
  place = vec2(F32(number % pile_width) + F32(course % 2) * 0.3, F32(course) + 0.8)
  Sack {
    at: vec2(pile_left, 0) + place * bag_size * pile_scale,
    scale: pile_scale,
    shade: 0.8 + random(number) * 0.2,
  }
}

fn Toss.sack(self, world: Valley) -> Sack {
  resting = stacked(world, @slot, @course)
  arc = 4 * @progress * (1 - @progress)
  if @trip is :blown_off {
    throw = (random(@slot + @course * 7) - 0.5) * 24 * @progress
    at = resting.at + vec2(throw, arc * (9 + F32(@course) * 2))
    return Sack { at, tilt: throw, alpha: saturate((1 - @progress) * 5) }
  }

  out = if @trip is :to_stack { @progress } else { 1 - @progress }
  at = piled(world.bags.pile).at.mix(resting.at, out) + vec2(0, arc * 9)
  Sack { at, tilt: (1 - out) * 3, scale: shading.mix(pile_scale, 1, out) }
}

// The pile, and the far half of each ring, which shows through its pool.
pub fn far_sacks(world: Valley) -> List<Sack> {
  var sacks = List.filled_by(world.bags.pile, number => piled(number))
  for outlet in Outlet.all {
    [left, right] = bags.ring_walls(outlet)
    for course in 0..world.bags.ring_height(outlet) {
      for slot in left..right {
        at = stacked(world, slot, course).at + vec2(F32(course % 2) * 1.5, 0.35)
        sacks.push(Sack { at, shade: 0.45 })
      }
    }
  }

  sacks
}

// The stacks, the bags in the air, and a ghost of the one that a click at `aim` would lay.
pub fn Sacks.near_sacks(self, world: Valley, aim: Slot?) -> List<Sack> {
  var sacks = List<Sack>()
  for slot in 0..slot_count {
    arriving = @tosses.count(toss => toss.slot == slot and toss.trip is :to_stack)
    for course in 0..world.bags.stacks[slot] - arriving { sacks.push(stacked(world, slot, course)) }
  }

  // The ghost is dark where no bag can go, so that the arrow keys don't lose their place.
  if aim is some(slot) {
    next = stacked(world, slot, world.bags.stacks[slot])
    (pale, dark) = (Sack { ..next, shade: 1.5, alpha: 0.35 }, Sack { ..next, shade: 0, alpha: 0.8 })
    sacks.push(if world.bags.can_lay(slot) { pale } else { dark })
  }

  sacks + @tosses.map(toss => toss.sack(world))
}

pub fn draw(edit pass: RenderPass, stage: Stage, sacks: List<Sack>) {
  pass.draw_quads(
    gpu.Buffer.of(sacks),
    :alpha,
    sack => Quad.rectangle(sack.at, bag_size * (sack.scale * 1.3), sack.tilt),
    (pixel, sack) => sack.color_at(pixel, stage),
  )
}

// A bag is a plump cushion of burlap, with a stitched seam along its side.
fn Sack.color_at(self, pixel: Fragment, stage: Stage) -> Rgba {
  at = (pixel.uv - 0.5) * 2.3
  bulge = (abs(at.x).powi(4) + abs(at.y).powi(3)).pow(0.3)
  weave = noise(at * vec2(9, 6) + @shade * 50) * 0.2
  seam =
    smoothstep(0.12, 0.04, abs(at.y + 0.2 - at.x * at.x * 0.25)) * saturate(sin(at.x * 22) + 0.6)
  light = (0.68 + at.y * 0.36 + weave - seam * 0.25) * smoothstep(1.12, 0.72, bulge)
  stage.lit(rgb(0.92, 0.78, 0.52) * (light * @shade)).with_alpha(stage.cover(bulge - 1) * @alpha)
}
