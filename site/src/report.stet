// What the page says about the valley, in words and figures.
import ./bags
import ./filling
import ./flood { FloodNumber, flood_count }
import ./layout { Outlet }
import ./season { Way }
import ./tracing
import ./valley { Valley, is_night_shift }

const meters_per_cell = 0.2

const fill_advice = "Each Fill buries one bag, and packs up to {in_meters(F64(filling.cells_per_bag))} of tunnel with sand from the heaps."

// Less water than this at the house is only a puddle.
const flooded_depth = 0.25

// The advice tells of a grain that has come loose for this long, which is two and a half seconds.
const loose_sand_steps = 150

pub table Condition | label: Str {
  quiet             | "Quiet"
  straining         | "About to burst"
  muddy             | "Carrying sand"
  clear             | "Running clear"
  capped            | "Capped"
}

pub table Crest | label: Str {
  high_enough   | "High enough"
  too_low       | "Too low"
  fallen        | "Fallen"
}

// What's said during a flood, from the most urgent to the least.
table Advice   | words: Str {
  over_the_top | "The river is coming over the top. Raise the crest!"
  low_crest    | "This flood will be higher than the bank. Raise the crest."
  straining    | "The pressure is forcing its way up through the clay."
  muddy        | "That sand comes from a growing tunnel. Ring the boil to slow it."
  loose_sand   | "Sand is coming loose underground. A tunnel is growing."
  clear        | "Clear water does little harm. Keep watching for sand."
  falling      | "The river is going down."
  seeping      | "The river is seeping under the bank. Watch the field for boils."
}

// The length of its `tunnel` is only told by night.
pub data BoilReport {
  key outlet: Outlet,
  condition: Condition,
  grains: Int,
  tunnel: Text? = none,
  can_fill: Bool = false,
}

pub data Report {
  number: FloodNumber,
  percent_passed: Int,
  river: Text,
  forecast: Text,
  crest_top: Text,
  crest: Crest,
  stock: bags.Bags,
  missing: Int,
  in_water: Int,
  heaped: Int,
  boils: List<BoilReport>,
  news: Text,
  takes_orders: Bool,
  offers_fill: Bool,
  ways_on: List<Way>,
}

pub fn Report.new(world: Valley) -> Report {
  claim result.missing == result.in_water + result.heaped
  claim result.missing == world.ground.lifted - world.ground.put_back
  claim result.in_water == world.ground.carried.count(grain => grain is not none)
  claim result.stock == world.bags
  claim result.number == world.flood.number

  // Each outlet has a card with its own heap. It says Capped only under a cap, and never says that
  // a capped outlet is running.
  claim result.boils.size == layout.outlet_count
  claim every at, card in result.boils {
    Int(card.outlet) == at and card.grains == world.ground.heaps[at]
  }

  claim every card in result.boils {
    card.condition is :straining
      or (card.condition is :capped) == (world.bags.stacks[card.outlet.slot()] > 0)
  }

  // A card warns of a burst just when the outlet has a cap or whole clay, and that's under strain
  // or has just been overloaded.
  claim every at, card in result.boils {
    (card.condition is :straining)
      == ((world.boils[at].strain > 0.0 or world.boils[at].signs.overload > 0.0)
        and (world.bags.stacks[card.outlet.slot()] > 0 or not world.ground.has_burst(card.outlet)))
  }

  claim every card in result.boils {
    (card.tunnel is not none) == (world.phase is :held | :lost(_))
  }

  // Fill is enabled just when a press would fill something.
  claim every card in result.boils {
    card.can_fill
      == (result.offers_fill
        and world.bags.pile > 0
        and filling.is_fillable(world.ground, card.outlet))
  }

  claim result.offers_fill == is_night_shift(world)

  Report {
    number: world.flood.number,
    percent_passed: (world.flood.seconds / flood.flood_seconds * 100.0).to_int_clamped(0, 100),
    river: in_meters(world.river_level),
    forecast: forecast(world),
    crest_top: in_meters(world.crest_top()),
    crest: crest_of(world),
    stock: world.bags,
    missing: world.ground.missing.sum(),
    in_water: world.ground.grains_in_water(),
    heaped: world.ground.heaps.sum(),
    boils: Outlet.all.map(outlet => boil_report(world, outlet)),
    news: news(world),
    takes_orders: world.takes_orders(),
    offers_fill: world.is_between_floods(),
    ways_on: season.ways_on(world),
  }
}

fn in_meters(cells: F64) -> Text { "{(cells * meters_per_cell).to_fixed(2)} m" }

fn forecast(world: Valley) -> Text {
  height = in_meters(world.forecast().crest())
  if world.is_between_floods() { "Next crests at {height}" } else { "Crests at {height}" }
}

fn crest_of(world: Valley) -> Crest {
  // Between floods, it's judged by the height of the coming one.
  claim if is_night_shift(world) {
    result
      == (if world.crest_top() < [18.6, 20.0][world.flood.number - 1] {
        :too_low
      } else {
        :high_enough
      })
  }

  if world.phase is :collapsing(_) | :lost(_) { return :fallen }
  if world.crest_top() < world.forecast().highest_to_come() { :too_low } else { :high_enough }
}

fn boil_report(world: Valley, outlet: Outlet) -> BoilReport {
  BoilReport {
    outlet,
    condition: condition_of(world, outlet),
    grains: world.ground.heaps[Int(outlet)],
    tunnel: if world.phase.is_night() { tunnel_length(world, outlet) } else { none },
    can_fill: world.can_fill(outlet),
  }
}

fn tunnel_length(world: Valley, outlet: Outlet) -> Text {
  cells = tracing.tunnel(world.ground, outlet).size
  if cells == 0 { "No tunnel" } else { "{in_meters(F64(cells))} of tunnel" }
}

fn condition_of(world: Valley, outlet: Outlet) -> Condition {
  boil = world.boils[Int(outlet)]
  if world.is_running(outlet) {
    if boil.signs.sand > 0.0 { return :muddy }
    return if boil.signs.flow > 0.0 { :clear } else { :quiet }
  }

  if boil.strain > 0.0 or boil.signs.overload > 0.0 { return :straining }
  if world.bags.cap(outlet) > 0 { :capped } else { :quiet }
}

fn news(world: Valley) -> Text {
  match world.phase {
    :flooding => advice(world).words
    :collapsing(:undermined) => "A tunnel has reached the river. The bank is going!"
    :collapsing(:overtopped) => "The river has cut through the crest. The bank is going!"
    :lost(:undermined) if is_farm_flooded(world) =>
      "The farm is flooded. This is the tunnel that brought the bank down."
    :lost(:overtopped) if is_farm_flooded(world) =>
      "The farm is flooded. The river came over the top of the bank."
    :lost(:undermined) => "The bank has fallen. This is the tunnel that brought it down."
    :lost(:overtopped) => "The bank has fallen. The river came over the top of it."
    :held if world.flood.number == flood_count =>
      "You held the winter's last flood. {close_call(world)}"
    :held => "The bank held. {close_call(world)} {fill_advice}"
  }
}

// A tall ring can keep the river out of the yard for a while, and a low river may never get there.
fn is_farm_flooded(world: Valley) -> Bool {
  world.surface.depths[layout.house_column] > flooded_depth
}

fn advice(world: Valley) -> Advice {
  spec is_sand_loose = world.loosened_at is some(step) and world.steps < step + 150

  // For two and a half seconds after a grain comes loose, only a warning is given.
  claim if is_sand_loose {
    result is :over_the_top | :low_crest | :straining | :muddy | :loose_sand
  } else {
    result is not :loose_sand
  }

  // A splash, or water that's left on a crest that has been raised, is no cause for alarm.
  claim if result is :over_the_top { world.river_level > world.crest_top() }

  conditions = Outlet.all.map(outlet => condition_of(world, outlet))
  if world.is_spilling() { return :over_the_top }
  if crest_of(world) is :too_low { return :low_crest }
  if conditions.has(:straining) { return :straining }
  if conditions.has(:muddy) { return :muddy }
  if world.loosened_at is some(step) and world.steps - step < loose_sand_steps {
    return :loose_sand
  }

  if conditions.has(:clear) { return :clear }
  if world.flood.trend() is :falling { :falling } else { :seeping }
}

fn close_call(world: Valley) -> Text {
  if Outlet.all.all(outlet => tracing.tunnel(world.ground, outlet).is_empty()) {
    return "There are no tunnels."
  }

  nearest = world.ground.nearest_to_river() else panic("a tunnel is hollow")
  gap = F64(layout.squared_gap_to_river(nearest)).sqrt()
  "The nearest tunnel stopped {in_meters(gap)} short of the river."
}
