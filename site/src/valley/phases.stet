// How a flood ends, with the bank held or fallen, and what the player may do in each phase.
part of valley

// The riverbed caves in to a tunnel that comes within this many cells of it.
const caving_gap = 2

const collapse_seconds = 14.0

pub type Failure = undermined | overtopped

pub type Phase = flooding | collapsing(Failure) | held | lost(Failure)

pub fn Phase.is_night(self) -> Bool { self is :held | :lost(_) }

// The night after a flood that was held, with another still to come.
pub fn Valley.is_between_floods(self) -> Bool { @phase is :held and @flood.number < flood_count }

pub fn Valley.takes_orders(self) -> Bool { @phase is :flooding or @is_between_floods() }

fn Valley.enter(edit self, phase: Phase) {
  proved require phase is not :held or not has_reached_river(@ground)

  (@phase, @phase_seconds) = (phase, 0.0)
}

fn Valley.next_phase(self) -> Phase? {
  match @phase {
    :flooding if @is_undermined() => :collapsing(:undermined)
    :flooding if @is_cut_through() => :collapsing(:overtopped)
    :flooding if @flood.is_over() => :held
    :collapsing(failure) if @phase_seconds > collapse_seconds => :lost(failure)
    else => none
  }
}

fn Valley.is_undermined(self) -> Bool {
  claim result == has_reached_river(@ground)

  // This runs at every step, so it only looks at the cells that could be near enough.
  for column in 0..=layout.riverbed_columns + caving_gap {
    for row in 0..=caving_gap {
      cell = cell_at(column, row)
      if @ground.is_open(cell) and layout.squared_gap_to_river(cell) <= caving_gap * caving_gap {
        return true
      }
    }
  }

  false
}

// The rest of this file defines the words that the claims use.

// The night after the first or second flood was held. The code asks `is_between_floods`, and the
// claims ask this, so that a slip in one can't hide in the other.
pub spec fn is_night_shift(world: Valley) -> Bool {
  world.phase is :held and world.flood.number <= 2
}

// Some open cell is within 0.40 m of the riverbed, which is two cells, in any direction.
spec fn has_reached_river(ground: Sand) -> Bool {
  any cell in 0..cell_count {
    ground.reach[cell] is not none and layout.squared_gap_to_river(cell) <= 2 * 2
  }
}
