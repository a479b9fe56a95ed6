// The top of the bank, and how a river that stands above it wears it through.
part of valley

// The amount of water that can run over the crest before it cuts the bank away. Even a trickle does
// that in the end, and sooner than a flood's crest passes.
const most_spill = 25.0
const longest_spill_seconds = 40.0

// A dip between two stacks can hold the spill back until too little of the flood is left for that.
// So a crest also goes once it has been under the river for this long.
const longest_submerged_seconds = 50.0

// Less water than this each second doesn't count as running over.
const least_spill = 0.05

// What this flood has done to the crest. Any one of these can cut it.
type Wear { spilled: F64 = 0.0, spill_seconds: F64 = 0.0, submerged_seconds: F64 = 0.0 }

// One step under the river, with `spill` running over each second.
fn Wear.add_step(edit self, spill: F64) {
  @submerged_seconds += step_seconds
  @spilled += spill * step_seconds
  if spill > least_spill { @spill_seconds += step_seconds }
}

fn Wear.is_too_much(self) -> Bool {
  @spilled > most_spill
    or @spill_seconds > longest_spill_seconds
    or @submerged_seconds > longest_submerged_seconds
}

// The height of the crest's tallest stack, or else of its land.
pub fn Valley.crest_top(self) -> F64 {
  claim result.is_nan() or every column in 48..57 { result >= @surface.bed(column, @bags) }

  var highest = 0.0
  for column in layout.crest_start..layout.crest_end {
    highest = max(highest, @surface.bed(column, @bags))
  }

  highest
}

// How much water is running down the dry side of the bank each second.
pub fn Valley.spill(self) -> F64 {
  @surface.depths[layout.crest_end] * @surface.speeds[layout.crest_end]
}

// Water can run off the crest without this, as when a bag splashes it, but that does no harm.
fn Valley.is_river_over_crest(self) -> Bool { @river_level > @crest_top() }

pub fn Valley.is_spilling(self) -> Bool { @is_river_over_crest() and @spill() > least_spill }

fn Valley.wear_crest(edit self) {
  if @is_river_over_crest() { @crest_wear.add_step(@spill()) }
}

fn Valley.is_cut_through(self) -> Bool { @is_river_over_crest() and @crest_wear.is_too_much() }

spec fn is_unworn(wear: Wear) -> Bool {
  wear == Wear { spilled: 0.0, spill_seconds: 0.0, submerged_seconds: 0.0 }
}
