// The whole simulation: a river, a bank, the ground under it, and the player's bags. It needs no
// GPU. This file has its state and what one step does, and each of its parts has one subject.
import random { Rng }
import ./bags { Bags }
import ./boil { Boil, cap_strength }
import ./erosion
import ./filling
import ./flood { Flood, FloodNumber, flood_count, low_water }
import ./layout { Cell, Outlet, cell_at, cell_count }
import ./pointing { Point }
import ./sand { Sand }
import ./seepage { Seepage }
import ./strata
import ./surface { Surface, step_seconds }
import ./tracing

part valley/phases, valley/dawn, valley/night_work, valley/seals, valley/cap_proof, valley/crest

// The ground takes one turn for every few steps of the water on top.
pub const steps_per_turn = 3
const turn_seconds = step_seconds * F64(steps_per_turn)

// How easily water climbs an open crack in the clay, compared with sand.
const crack_ease = 1.1

// A boil draws on a longer stretch of the bank than its pool covers, so the pool fills this much
// faster.
const catchment = 2.5

// Bags keeps its own rules, so a Season can carry out orders on them directly. `loosened_at` is the
// latest of this flood's steps in which a grain came loose.
pub type Valley {
  pub bags: Bags,
  pub readonly ground: Sand,
  pub readonly seepage: Seepage,
  pub readonly surface: Surface,
  pub readonly boils: List<Boil>,
  pub readonly flood: Flood,
  pub readonly river_level: F64 = low_water,
  pub readonly phase: Phase = :flooding,
  pub readonly phase_seconds: F64 = 0.0,
  pub readonly steps: Int = 0,
  pub readonly loosened_at: Int? = none,
  crest_wear: Wear = Wear {},
  rng: Rng,
}
  claim @boils.size == layout.outlet_count
  // The player is never told that the bank held while a tunnel runs through to the river.
  claim not (@phase is :held and has_reached_river(@ground))

pub fn Valley.new(seed: u16, number: FloodNumber) -> Valley {
  var rng = random.new(seed)
  boils = Outlet.all.map(outlet => Boil(outlet, edit rng))
  Valley {
    bags: Bags(),
    ground: Sand(strata.lay_down(seed)),
    seepage: Seepage(),
    surface: Surface(low_water),
    boils,
    flood: Flood { number },
    rng,
  }
}

pub fn Valley.step(edit self) {
  spec is_turn = (old @steps + 1) % steps_per_turn == 0

  claim @steps == old @steps + 1 and @flood.number == old @flood.number

  // A capped outlet brings up no grain.
  claim every outlet: Outlet {
    if (old @bags).stacks[outlet.slot()] > 0 { gain(old @ground, @ground, outlet) == 0 }
  }

  // An open one brings up the grain in its throat just when the water there is pushing upward.
  claim every outlet: Outlet {
    gain(old @ground, @ground, outlet)
      == (if is_turn and spouts(old self, @seepage.heads, outlet) { 1 } else { 0 })
  }

  // The sand is moved by the seepage's newest heads, and by no others.
  claim is_scoured_by(old @ground, @ground, @seepage.heads)
  claim is_carried_by(old @ground, @ground, @seepage.heads)

  // No grain goes missing unnoticed.
  claim @loosened_at
    == (if @ground.missing.sum() > (old @ground).missing.sum() {
      some(@steps)
    } else {
      old @loosened_at
    })

  // Nothing but too much pressure costs the player a bag, or cracks the clay.
  claim are_seals_kept(old self, @bags, @ground, @seepage.heads)

  // A flood is lost to a tunnel just when one has reached the river, and isn't held until it's
  // over.
  claim if old @phase is :flooding {
    (@phase is :collapsing(:undermined)) == has_reached_river(@ground)
      and (@phase is not :held or @flood.is_over())
      and (@phase is not :flooding or not @flood.is_over())
      and @phase is not :lost(_)
  }

  // A river that's no higher than the crest's top never cuts it, or brings that any nearer.
  claim @river_level > @crest_top()
    or (identical(@crest_wear, old @crest_wear)
      and not (old @phase is :flooding and @phase is :collapsing(:overtopped)))

  // Once it's decided, it stays decided.
  claim match old @phase {
    :flooding => true
    :collapsing(failure) => @phase == :collapsing(failure) or @phase == :lost(failure)
    else => @phase == old @phase
  }

  @steps += 1
  @phase_seconds += step_seconds
  @move_river()
  lifted_before = @ground.lifted
  if @steps % steps_per_turn == 0 { @take_turn() }
  if @ground.lifted > lifted_before { @loosened_at = @steps }
  @move_surface_water()
  @wear_crest()
  if @next_phase() is some(phase) { @enter(phase) }
}

// The river stays up while the bank collapses, and then ebbs.
fn Valley.move_river(edit self) {
  if @phase is :flooding {
    @flood.seconds += step_seconds
    @river_level = @flood.level()
  } else if @phase is :lost(_) {
    @river_level = max(@river_level - step_seconds * 0.6, low_water)
  }
}

fn Valley.move_surface_water(edit self) {
  claim identical(self, Valley { ..old self, surface: @surface })

  @surface.set_river(@river_level)
  for outlet in Outlet.all {
    @surface.pour(outlet.column, @seepage.outflow(outlet) * catchment * step_seconds)
  }

  if @phase is :collapsing(_) { @surface.slump() }
  @surface.flow(@bags)
  if @phase is :flooding | :held { @surface.drain() }
}

fn Valley.take_turn(edit self) {
  claim every outlet: Outlet {
    gain(old @ground, @ground, outlet)
      == (if spouts(old self, @seepage.heads, outlet) { 1 } else { 0 })
  }

  claim is_scoured_by(old @ground, @ground, @seepage.heads)
  claim is_carried_by(old @ground, @ground, @seepage.heads)
  claim are_seals_kept(old self, @bags, @ground, @seepage.heads)
  claim @steps == old @steps and @phase == old @phase and identical(@flood, old @flood)

  @settle_seepage()
  @work_outlets()
  erosion.carry(edit @ground, @seepage.heads)

  // Even low water can wear away a tunnel's tip, which would undo a result that's been announced.
  if @phase is :held { return }
  if erosion.scour(edit @ground, @seepage.heads, edit @rng) { @seepage.note_changed_paths() }
}

fn Valley.settle_seepage(edit self) {
  claim identical(self, Valley { ..old self, seepage: @seepage })
  claim every outlet: Outlet {
    (@seepage.outflow(outlet) > 0.0)
      == (@is_running(outlet)
        and @seepage.head_under(outlet) > @surface.level(outlet.column, @bags))
  }

  @seepage.set_river(@river_level)
  for at, outlet in Outlet.all {
    invariant every done: Outlet {
      Int(done) >= at
        or @seepage.has_vent(
          done,
          if @is_running(done) { crack_ease } else { 0.0 },
          @surface.level(done.column, @bags),
        )
    }

    ease = if @is_running(outlet) { crack_ease } else { 0.0 }
    @seepage.set_outlet(outlet, ease, @surface.level(outlet.column, @bags))
  }

  @seepage.settle(@ground)
}

// The rest of this file defines the words that the claims use.

spec fn gain(before: Sand, after: Sand, outlet: Outlet) -> Int {
  after.heaps[Int(outlet)] - before.heaps[Int(outlet)]
}

spec fn spouts(before: Valley, heads: [F64], outlet: Outlet) -> Bool {
  require heads.size == cell_count

  before.ground.carried[outlet.throat()] is not none
    and before.bags.stacks[outlet.slot()] == 0
    and heads[outlet.throat()] > before.surface.level(outlet.column, before.bags)
}

// No cell closes or gets a grain back, and only those that a strong flow pulls lose any.
spec fn is_scoured_by(before: Sand, after: Sand, heads: [F64]) -> Bool {
  require heads.size == cell_count

  identical(after.soil, before.soil) and every cell in 0..cell_count {
    (before.reach[cell] is none or after.reach[cell] == before.reach[cell])
      and after.missing[cell] >= before.missing[cell]
      and (after.missing[cell] == before.missing[cell] or erosion.is_pulled(after, heads, cell))
  }
}

// Each grain that was in the water has stayed, gone one cell downstream, or come up an outlet.
spec fn is_carried_by(before: Sand, after: Sand, heads: [F64]) -> Bool {
  require heads.size == cell_count

  every cell in 0..cell_count {
    if before.carried[cell] is some(grain) {
      erosion.is_at_or_just_past(after, heads, grain, cell)
        or any outlet: Outlet { outlet.throat() == cell and gain(before, after, outlet) == 1 }
    }
  }
}
