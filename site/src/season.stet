// A winter of floods, each against a fresh stretch of the bank.
import ./flood { FloodNumber }
import ./orders { Order }
import ./surface { step_seconds }
import ./valley { Valley }

// The tunnels stay lit for this long, and then the next flood comes whether or not it's asked for.
const night_seconds = 30.0

// Steps are all the same length, and `unspent` is the time that's left over. It starts above zero
// so that a screen of 60 frames a second gets one step in every frame, despite rounding.
pub type Season { pub readonly world: Valley, unspent: F64 = step_seconds / 4.0 }

pub fn Season.new() -> Season { Season { world: Valley(1, 1) } }

pub fn Season.advance(edit self, seconds: F64) {
  @unspent += seconds
  while @unspent >= step_seconds {
    @world.step()
    @unspent -= step_seconds
  }
}

pub fn Season.obey(edit self, order: Order) {
  claim old @world.phase is :flooding or identical(self, old self)
  claim identical(@world.ground, old @world.ground) and @world.bags.torn == old @world.bags.torn

  if @world.phase is :flooding { order.carry_out(edit @world.bags) }
}

pub fn Season.is_dawn(self) -> Bool {
  @world.phase.is_night() and @world.phase_seconds > night_seconds
}

// A flood that was lost comes again. After the last one is held, a new winter begins.
pub fn Season.move_on(edit self, seed: u16) {
  spec played = old @world.flood.number

  claim @world.flood.number == (if old @world.phase is :held { played % 3 + 1 } else { played })
  claim @world.phase is :flooding and @world.bags.pile == 36 and @world.ground.lifted == 0

  number = @world.flood.number
  @world =
    Valley(seed, if @world.phase is :held { FloodNumber.of(number + 1) else 1 } else { number })
}
