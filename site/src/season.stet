// A winter of floods against one stretch of the bank, and the ways on from each night.
import ./filling { has_filled }
import ./layout { Cell, Outlet, Slot }
import ./orders { Order }
import ./pointing { Point }
import ./surface { step_seconds }
import ./tracing { is_in_tunnel }
import ./valley { Valley, is_night_shift }

// Until the player has moved a bag, a night ends by itself after this long.
const night_seconds = 30.0

pub table Way | label: Str {
  next_flood  | "Next flood"
  try_again   | "Try again"
  new_winter  | "Start a new winter"
}

// The ways on that are offered, with the usual one first.
pub fn ways_on(world: Valley) -> List<Way> {
  claim result.has(:next_flood) == is_night_shift(world)
  claim result.has(:try_again) == (world.phase is :lost(_))
  claim result.has(:new_winter) == (world.phase is :held | :lost(_))

  match world.phase {
    :flooding | :collapsing(_) => []
    :held => if world.is_between_floods() { [:next_flood, :new_winter] } else { [:new_winter] }
    :lost(_) => [:try_again, :new_winter]
  }
}

// `checkpoint` is the valley as the latest flood was held, or else as the winter began.
//
// Steps are all the same length, and `unspent` is the time that's left over. It starts above zero
// so that a screen of 60 frames a second gets one step in every frame, despite rounding.
pub type Season {
  pub readonly world: Valley,
  checkpoint: Valley,
  has_moved_a_bag: Bool = false,
  unspent: F64 = step_seconds / 4.0,
}

pub fn Season.new(seed: u16) -> Season {
  world = Valley(seed, 1)
  Season { world, checkpoint: world }
}

pub fn Season.advance(edit self, seconds: F64) {
  // Time alone never puts a grain back.
  claim every cell, was in old @world.ground.missing { @world.ground.missing[cell] >= was }

  @unspent += seconds
  while @unspent >= step_seconds {
    @step()
    @unspent -= step_seconds
  }
}

fn Season.step(edit self) {
  claim if old @world.phase is :flooding and @world.phase is :held {
    identical(@checkpoint, @world)
  } else {
    identical(@checkpoint, old @checkpoint)
  }

  was_flooding = @world.phase is :flooding
  @world.step()
  if was_flooding and @world.phase is :held { @checkpoint = @world }
}

pub fn Season.obey(edit self, order: Order) {
  claim old @world.phase is :flooding or is_night_shift(old @world) or identical(self, old self)
  claim identical(@world.ground, old @world.ground) and @world.bags.torn == old @world.bags.torn
  claim @world.bags.buried == old @world.bags.buried
  claim @has_moved_a_bag == (old @has_moved_a_bag or @world.bags != old @world.bags)
  claim identical(@checkpoint, old @checkpoint)

  if not @world.takes_orders() { return }
  if order.would_change(@world.bags) { @has_moved_a_bag = true }
  order.carry_out(edit @world.bags)
}

pub fn Season.fill(edit self, outlet: Outlet) {
  claim @has_moved_a_bag == (old @has_moved_a_bag or @world.bags != old @world.bags)
  claim identical(@checkpoint, old @checkpoint)

  if @world.fill(outlet) { @has_moved_a_bag = true }
}

// A click on a tunnel fills it. Any other lays a bag in `slot`, the place above or below it.
pub fn Season.click(edit self, at: Point, slot: Slot?) {
  spec was = old @world
  spec is_on_tunnel = is_night_shift(was) and pointing.is_on_tunnel(was.ground, at)

  // A click on a tunnel never lays a bag. It buries one just when it fills a cell.
  claim if is_on_tunnel { @world.bags.stacks == was.bags.stacks }
  claim @world.bags.buried
    == was.bags.buried + (if has_filled(was.ground, @world.ground) { 1 } else { 0 })
  claim if is_on_tunnel and not has_filled(was.ground, @world.ground) { identical(self, old self) }

  // It fills the spot's tunnel if it can, and changes no other outlet's.
  claim every spot: Cell {
    if is_on_tunnel and pointing.is_spot(was.ground, at, spot) { is_clicked(was, @world, spot) }
  }

  // Any other click is an order to lay a bag, if it's where one can stand.
  claim is_on_tunnel or identical(@world.ground, was.ground)
  claim if not is_on_tunnel {
    if slot is some(place) and (was.phase is :flooding or is_night_shift(was)) {
      orders.is_laid(was.bags, @world.bags, place)
    } else {
      identical(self, old self)
    }
  }

  claim @has_moved_a_bag == (old @has_moved_a_bag or @world.bags != was.bags)
  claim identical(@checkpoint, old @checkpoint)

  if @world.spot_at(at) is some(spot) {
    if @world.fill_near(spot) { @has_moved_a_bag = true }
  } else if slot is some(place) {
    @obey(:lay(place))
  }
}

spec fn is_clicked(before: Valley, after: Valley, spot: Cell) -> Bool {
  outlet = tracing.digger_of(before.ground, spot) else return false
  works = before.bags.pile > 0 and filling.is_fillable_near(before.ground, outlet, spot)
  are_others_kept = every other: Outlet {
    other == outlet or every cell: Cell {
      is_in_tunnel(after.ground, other, cell) == is_in_tunnel(before.ground, other, cell)
    }
  }

  has_filled(before.ground, after.ground) == works
    and (not works or filling.is_filled_near(before.ground, after.ground, outlet, spot))
    and are_others_kept
}

// The way that a night goes on by itself, once its time is up.
pub fn Season.way_unasked(self) -> Way? {
  claim (result is not none)
    == (@world.phase is :held | :lost(_) and @world.phase_seconds > 30.0 and not @has_moved_a_bag)
  claim result is not some(:try_again)
  claim if result is some(way) { (way is :next_flood) == is_night_shift(@world) }

  if @has_moved_a_bag or not (@world.phase.is_night() and @world.phase_seconds > night_seconds) {
    return none
  }

  if @world.is_between_floods() { Way.next_flood } else { Way.new_winter }
}

// Returns false if that way isn't offered. Only a new winter uses the seed.
pub fn Season.go_on(edit self, way: Way, seed: u16) -> Bool {
  claim result == ways_on(old @world).has(way)
  claim result or identical(self, old self)
  claim if result {
    match way {
      :next_flood => @world.flood.number == old @world.flood.number + 1
        and @world.phase is :flooding
        and identical(@world.ground, old @world.ground)
        and @world.bags.stacks == old @world.bags.stacks
      :try_again => identical(@world, old @checkpoint)
      :new_winter => @world.flood.number == 1
        and @world.phase is :flooding
        and @world.bags.pile == 36
        and @world.ground.lifted == 0
        and @world.ground.missing.sum() == 0
        and identical(@checkpoint, @world)
        and not @has_moved_a_bag
    }
  }

  claim way is :new_winter
    or (identical(@checkpoint, old @checkpoint) and @has_moved_a_bag == old @has_moved_a_bag)

  if not ways_on(@world).has(way) { return false }
  match way {
    :next_flood => @world.begin_next_flood()
    :try_again => @world = @checkpoint
    :new_winter => self = Season(seed)
  }

  true
}
