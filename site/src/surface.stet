// The land and the water on top of it. The river, the pools and a flood over the bank are all one
// sheet of shallow water, which runs from each column to its neighbors.
import ./bags { Bags, bag_height, pool_radius }
import ./layout { Column, Outlet, columns, crest_height }

const gravity = 30.0
const friction = 0.7

// At this speed, less than half of a column's water leaves by each side in one step.
const top_speed = 25.0
pub const step_seconds = 1.0 / 60.0

// The depth of water that the field's drains take away each second.
const drainage = 0.45

// The steepest slope that an undermined bank can keep.
const slumped_slope = 0.22

// `speeds` has the water's speed from each column into the next.
pub type Surface {
  pub readonly land: List<F64>,
  pub readonly depths: List<F64>,
  pub readonly speeds: List<F64>,
}
  claim @land.size == columns and @depths.size == columns and @speeds.size == columns

pub fn Surface.new(river_level: F64) -> Surface {
  land = List.filled_by(columns, column => first_height(F64(column) + 0.5))
  depths = List.filled_by(columns, column => if column < layout.crest_start {
    max(river_level - land[column], 0.0)
  } else {
    0.0
  })

  Surface { land, depths, speeds: List.filled(columns, 0.0) }
}

fn first_height(x: F64) -> F64 {
  if x < F64(layout.crest_start) {
    climbed = progress(x, layout.riverbed_columns, layout.crest_start)
    climbed * F64(crest_height + layout.clay_depth) - F64(layout.clay_depth)
  } else {
    (1.0 - progress(x, layout.crest_end, layout.bank_toe)) * F64(crest_height)
  }
}

fn progress(x: F64, from: Int, to: Int) -> F64 {
  ((x - F64(from)) / F64(to - from)).clamp(0.0, 1.0)
}

// The height of what the water runs on, which is the land or the top bag.
pub fn Surface.bed(self, column: Column, bags: Bags) -> F64 {
  @land[column] + F64(bags.stacks[column / layout.slot_width]) * bag_height
}

pub fn Surface.level(self, column: Column, bags: Bags) -> F64 {
  @bed(column, bags) + @depths[column]
}

// The river comes in at the left edge, and the rest of it follows.
pub fn Surface.set_river(edit self, level: F64) { @depths[0] = max(level - @land[0], 0.0) }

pub fn Surface.pour(edit self, column: Column, amount: F64) {
  @depths[column] = max(@depths[column] + amount, 0.0)
}

pub fn Surface.flow(edit self, bags: Bags) {
  var moved = List.filled(columns - 1, 0.0)
  for column in 0..columns - 1 {
    (here, next) = (@level(column, bags), @level(column + 1, bags))
    push = (here - next).clamp(-0.4, 0.4) * gravity - @speeds[column] * friction
    speed = (@speeds[column] + push * step_seconds).clamp(-top_speed, top_speed)

    // Only the water that stands above both beds can cross, and no faster than it could fall.
    sill = max(@bed(column, bags), @bed(column + 1, bags))
    crossing = max((if speed > 0.0 { here } else { next }) - sill, 0.0)
    fastest = (gravity * crossing * 2.0).sqrt()
    @speeds[column] = speed.clamp(-fastest, fastest)
    moved[column] = @speeds[column] * crossing * step_seconds
  }

  for column, amount in moved {
    @depths[column] -= amount
    @depths[column + 1] += amount
  }
}

// The ground round a weak spot is sodden already, so a tight ring fills where a wide one wouldn't.
pub fn Surface.drain(edit self) {
  for column in layout.bank_toe..columns {
    if Outlet.all.all(outlet => (outlet.column - column).abs() > pool_radius) {
      @pour(column, -drainage * step_seconds)
    }
  }
}

// Lets the bank's earth slide a little way downhill.
pub fn Surface.slump(edit self) {
  for column in 0..columns - 1 {
    fall = @land[column] - @land[column + 1]
    slid = (fall - fall.clamp(-slumped_slope, slumped_slope)) * 0.5
    @land[column] -= slid
    @land[column + 1] += slid
  }
}
