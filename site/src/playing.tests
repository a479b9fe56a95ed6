// Plays a bare Valley or a whole Season, for other modules' tests.
import ./layout { Outlet, Slot }
import ./orders { Order }
import ./season { Season }
import ./surface { step_seconds }
import ./valley { Valley }

pub trait Game {
  now(self) -> read Valley
  take_step(edit self)
  give(edit self, order: Order)
}

Valley is Game {
  fn now(self) -> read Valley { self }
  fn take_step(edit self) { @step() }
  fn give(edit self, order: Order) { order.carry_out(edit @bags) }
}

Season is Game {
  fn now(self) -> read Valley { @world }
  fn take_step(edit self) { @advance(step_seconds) }
  fn give(edit self, order: Order) { @obey(order) }
}

pub fn lay_stack<G: Game>(edit game: G, slot: Slot, height: Int) {
  for _ in 0..height { game.give(:lay(slot)) }
}

pub fn build_ring<G: Game>(edit game: G, outlet: Outlet, courses: Int) {
  for _ in 0..courses { game.give(:ring(outlet)) }
}

// The courses run from the toe outward.
pub fn build_rings<G: Game>(edit game: G, courses: [Int]) {
  for at, count in courses { build_ring(edit game, Outlet.all[at], count) }
}

pub fn run_for<G: Game>(edit game: G, seconds: Int) {
  for _ in 0..seconds * 60 { game.take_step() }
}

pub fn run_until<G: Game>(edit game: G, is_done: fn(Valley) -> Bool) {
  while not is_done(game.now()) { game.take_step() }
}

// The bank has held, or begun to fall. One that falls takes a while longer to bring the night.
pub fn is_decided(world: Valley) -> Bool { world.phase is not :flooding }

pub fn is_night(world: Valley) -> Bool { world.phase.is_night() }

// The first night of a winter whose rings were all built as it began.
pub fn first_night(seed: u16, courses: [Int]) -> Season {
  var winter = Season(seed)
  build_rings(edit winter, courses)
  run_until(edit winter, is_night)
  winter
}
