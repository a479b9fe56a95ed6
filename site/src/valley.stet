// The whole simulation: a river, a bank, the ground under it, and the player's bags. It needs no
// GPU.
import random { Rng }
import ./bags { Bags }
import ./boil { Boil, cap_strength }
import ./erosion
import ./flood { Flood, FloodNumber, low_water }
import ./layout { Outlet, cell_at }
import ./sand { Sand }
import ./seepage { Seepage }
import ./strata
import ./surface { Surface, step_seconds }

// The ground takes one turn for every few steps of the water on top.
pub const steps_per_turn = 3
const turn_seconds = step_seconds * F64(steps_per_turn)

// How easily water climbs an open crack in the clay, compared with sand.
const crack_ease = 1.1

// A boil draws on a longer stretch of the bank than its pool covers, so the pool fills this much
// faster.
const catchment = 2.5

// The riverbed caves in to a tunnel that has fewer rows of sand than this above it.
const thinnest_roof = 3

// The amount of water that can run over the crest before it cuts the bank away.
const most_spill = 25.0
const collapse_seconds = 14.0

pub type Failure = undermined | overtopped

pub type Phase = flooding | collapsing(Failure) | held | lost(Failure)

pub fn Phase.is_night(self) -> Bool { self is :held | :lost(_) }

// Bags keeps its own rules, so the page can move them directly.
pub type Valley {
  pub bags: Bags,
  pub readonly ground: Sand,
  pub readonly seepage: Seepage,
  pub readonly surface: Surface,
  pub readonly boils: List<Boil>,
  pub readonly flood: Flood,
  pub readonly river_level: F64 = low_water,
  pub readonly phase: Phase = :flooding,
  pub readonly phase_seconds: F64 = 0.0,
  pub readonly steps: Int = 0,
  spilled: F64 = 0.0,
  rng: Rng,
}

pub fn Valley.new(seed: u16, number: FloodNumber) -> Valley {
  var rng = random.new(seed)
  boils = Outlet.all.map(outlet => Boil(outlet, edit rng))
  Valley {
    bags: Bags(),
    ground: Sand(strata.lay_down(seed)),
    seepage: Seepage(),
    surface: Surface(low_water),
    boils,
    flood: Flood { number },
    rng,
  }
}

pub fn Valley.step(edit self) {
  @steps += 1
  @phase_seconds += step_seconds
  @move_river()
  if @steps % steps_per_turn == 0 { @take_turn() }
  @move_surface_water()
  if @next_phase() is some(phase) { @enter(phase) }
}

fn Valley.enter(edit self, phase: Phase) { (@phase, @phase_seconds) = (phase, 0.0) }

fn Valley.next_phase(self) -> Phase? {
  match @phase {
    :flooding if @is_undermined() => :collapsing(:undermined)
    :flooding if @spilled > most_spill => :collapsing(:overtopped)
    :flooding if @flood.is_over() => :held
    :collapsing(failure) if @phase_seconds > collapse_seconds => :lost(failure)
    else => none
  }
}

fn Valley.is_undermined(self) -> Bool {
  for column in 0..layout.riverbed_columns {
    for row in 0..thinnest_roof {
      if @ground.is_open(cell_at(column, row)) { return true }
    }
  }

  false
}

// The river stays up while the bank collapses, and then ebbs.
fn Valley.move_river(edit self) {
  if @phase is :flooding {
    @flood.seconds += step_seconds
    @river_level = @flood.level()
  } else if @phase is :lost(_) {
    @river_level = max(@river_level - step_seconds * 0.6, low_water)
  }
}

fn Valley.move_surface_water(edit self) {
  @surface.set_river(@river_level)
  for outlet in Outlet.all {
    @surface.pour(outlet.column, @seepage.outflow(outlet) * catchment * step_seconds)
  }

  if @phase is :collapsing(_) { @surface.slump() }
  @surface.flow(@bags)
  if @phase is :flooding | :held { @surface.drain() }
  @spilled += @spill() * step_seconds
}

// How much water is running down the dry side of the bank each second.
pub fn Valley.spill(self) -> F64 {
  @surface.depths[layout.crest_end] * @surface.speeds[layout.crest_end]
}

fn Valley.take_turn(edit self) {
  @seepage.set_river(@river_level)
  for outlet in Outlet.all {
    ease = if @is_running(outlet) { crack_ease } else { 0.0 }
    @seepage.set_outlet(outlet, ease, @surface.level(outlet.column, @bags))
  }

  @seepage.settle(@ground)
  for outlet in Outlet.all { @work_outlet(outlet) }
  erosion.carry(edit @ground, @seepage.heads)
  if erosion.scour(edit @ground, @seepage.heads, edit @rng) { @seepage.note_new_tunnel() }
}

pub fn Valley.is_running(self, outlet: Outlet) -> Bool {
  @ground.has_burst(outlet) and @bags.cap(outlet) == 0
}

// A running outlet brings up a grain, and a sealed one strains against its seal.
fn Valley.work_outlet(edit self, outlet: Outlet) {
  has_cast = @seepage.outflow(outlet) > 0.0 and @ground.cast_up(outlet)
  @boils[Int(outlet)].count_grains(if has_cast { 1.0 } else { 0.0 }, turn_seconds)

  load = if @is_running(outlet) { 0.0 } else { @uplift(outlet) }
  if @boils[Int(outlet)].bear(load, @seal_strength(outlet), turn_seconds) {
    @bags.tear(outlet.slot())
    @ground.burst(outlet)
    @seepage.note_new_tunnel()
  }
}

// The head under an outlet, less the water that stands on it and helps to hold it down.
pub fn Valley.uplift(self, outlet: Outlet) -> F64 {
  @seepage.head_under(outlet) - @surface.depths[outlet.column]
}

pub fn Valley.seal_strength(self, outlet: Outlet) -> F64 {
  clay = if @ground.has_burst(outlet) { 0.0 } else { @boils[Int(outlet)].strength }
  max(clay, cap_strength(@bags.cap(outlet)))
}
