// The land and the water on top of it. The river, the pools and a flood over the bank are all one
// sheet of shallow water, which runs from each column to its neighbors.
import ./bags { Bags, bag_height, pool_radius }
import ./layout { Column, Outlet, columns, crest_height }

const gravity = 30.0
const friction = 0.7

// At this speed, less than half of a column's water leaves by each side in one step.
const top_speed = 25.0
pub const step_seconds = 1.0 / 60.0

// The depth of water that the field's drains take away each second.
const drainage = 0.45

// The steepest slope that an undermined bank can keep.
const slumped_slope = 0.22

// `speeds` has the water's speed from each column into the next.
pub type Surface {
  pub readonly land: List<F64>,
  pub readonly depths: List<F64>,
  pub readonly speeds: List<F64>,
}
  claim @land.size == columns and @depths.size == columns and @speeds.size == columns

pub fn Surface.new(river_level: F64) -> Surface {
  land = List.filled_by(columns, column => first_height(F64(column) + 0.5))
  depths = List.filled_by(columns, column => if column < layout.crest_start {
    max(river_level - land[column], 0.0)
  } else {
    0.0
  })

  Surface { land, depths, speeds: List.filled(columns, 0.0) }
}

fn first_height(x: F64) -> F64 {
  if x < F64(layout.crest_start) {
    climbed = progress(x, layout.riverbed_columns, layout.crest_start)
    climbed * F64(crest_height + layout.clay_depth) - F64(layout.clay_depth)
  } else {
    (1.0 - progress(x, layout.crest_end, layout.bank_toe)) * F64(crest_height)
  }
}

fn progress(x: F64, from: Int, to: Int) -> F64 {
  ((x - F64(from)) / F64(to - from)).clamp(0.0, 1.0)
}

// The height of what the water runs on, which is the land or the top bag.
pub fn Surface.bed(self, column: Column, bags: Bags) -> F64 {
  @land[column] + F64(bags.stacks[column / layout.slot_width]) * bag_height
}

pub fn Surface.level(self, column: Column, bags: Bags) -> F64 {
  @bed(column, bags) + @depths[column]
}

// The depth of water that helps to hold an outlet's seal down. Bare clay has what stands on it, and
// a cap has the deepest part of the pool that it stands in.
pub fn Surface.pool_depth(self, outlet: Outlet, bags: Bags) -> F64 {
  spec first = outlet.column - pool_radius
  spec last = outlet.column + pool_radius

  claim if bags.cap(outlet) == 0 { identical(result, @depths[outlet.column]) }
  claim if bags.cap(outlet) > 0 and not result.is_nan() {
    (every column in first..=last { result >= @full_depth(column, bags) })
      and (any column in first..=last { result == @full_depth(column, bags) })
  }

  if bags.cap(outlet) == 0 { return @depths[outlet.column] }

  var deepest = @full_depth(outlet.column, bags)
  for column in outlet.column - pool_radius..=outlet.column + pool_radius {
    invariant deepest.is_nan() or every done in first..column { deepest >= @full_depth(done, bags) }
    invariant deepest.is_nan() or any at in first..=last { deepest == @full_depth(at, bags) }

    deepest = max(deepest, @full_depth(column, bags))
  }

  deepest
}

// Bags count as the water whose place they take, but only as high as there are bags or water on
// both sides of them. Above that, the water would have run off.
pub fn Surface.full_depth(self, column: Column, bags: Bags) -> F64 {
  (left, right) = (column - layout.slot_width, column + layout.slot_width)
  brim = min(@height(left, bags), @height(right, bags))
  max(@depths[column], min(@height(column, bags), brim))
}

// The height of the bags and the water together, above the land.
fn Surface.height(self, column: Column, bags: Bags) -> F64 {
  F64(bags.stacks[column / layout.slot_width]) * bag_height + @depths[column]
}

// The river comes in at the left edge, and the rest of it follows.
pub fn Surface.set_river(edit self, level: F64) { @depths[0] = max(level - @land[0], 0.0) }

pub fn Surface.pour(edit self, column: Column, amount: F64) {
  @depths[column] = max(@depths[column] + amount, 0.0)
}

pub fn Surface.flow(edit self, bags: Bags) {
  var moved = List.filled(columns - 1, 0.0)
  for column in 0..columns - 1 {
    (here, next) = (@level(column, bags), @level(column + 1, bags))
    push = (here - next).clamp(-0.4, 0.4) * gravity - @speeds[column] * friction
    speed = (@speeds[column] + push * step_seconds).clamp(-top_speed, top_speed)

    // Only the water that stands above both beds can cross, and no faster than it could fall.
    sill = max(@bed(column, bags), @bed(column + 1, bags))
    crossing = max((if speed > 0.0 { here } else { next }) - sill, 0.0)
    fastest = (gravity * crossing * 2.0).sqrt()
    @speeds[column] = speed.clamp(-fastest, fastest)
    moved[column] = @speeds[column] * crossing * step_seconds
  }

  for column, amount in moved {
    @depths[column] -= amount
    @depths[column + 1] += amount
  }
}

// The ground round a weak spot is sodden already, so a tight ring fills where a wide one wouldn't.
pub fn Surface.drain(edit self) {
  for column in layout.bank_toe..columns {
    if Outlet.all.all(outlet => (outlet.column - column).abs() > pool_radius) {
      @pour(column, -drainage * step_seconds)
    }
  }
}

// Lets the bank's earth slide a little way downhill.
pub fn Surface.slump(edit self) {
  for column in 0..columns - 1 {
    fall = @land[column] - @land[column + 1]
    slid = (fall - fall.clamp(-slumped_slope, slumped_slope)) * 0.5
    @land[column] -= slid
    @land[column + 1] += slid
  }
}
