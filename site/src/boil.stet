// A weak spot in the clay, which becomes a sand boil when the water under it breaks through.
import random { Rng }
import ./bags { Stack }
import ./layout { Outlet }

// Clay and caps both give way after being overloaded for this long, which gives a warning.
const endurance_seconds = 3.0

// A boil that brings up less water than this each second looks still.
const least_flow = 0.05

// One that brings up fewer grains than this each second looks clear.
const muddy_rate = 0.8

// How many more seconds each of these is reported for. They come and go with every wave and grain,
// so each lingers after it was last seen, or the page's words would flicker.
pub data Signs { overload: F64 = 0.0, flow: F64 = 0.0, sand: F64 = 0.0 }

const linger_seconds = 2.5

fn linger(left: F64, is_seen: Bool, seconds: F64) -> F64 {
  if is_seen { linger_seconds } else { max(left - seconds, 0.0) }
}

// `strength` is the head that the unbroken clay can hold down. `strain` runs from 0.0 to 1.0, where
// whatever seals the outlet gives way. `grain_rate` is in grains a second, averaged over the last
// few.
pub type Boil {
  pub readonly outlet: Outlet,
  pub readonly strength: F64,
  pub readonly strain: F64 = 0.0,
  pub readonly grain_rate: F64 = 0.0,
  pub readonly signs: Signs = Signs {},
}
  claim @strength > 0.0 and 0.0 <= @strain < 1.0

// The clay is thinner farther from the bank, so any of the weak spots may be the next to go.
pub fn Boil.new(outlet: Outlet, edit rng: Rng) -> Boil {
  Boil { outlet, strength: 3.2 - F64(Int(outlet)) * 0.15 + rng.float() * 1.6 }
}

// The same weak spot, once the last flood's strain and flow have gone.
pub fn Boil.rested(self) -> Boil { Boil { outlet: @outlet, strength: @strength } }

// The head that a cap can hold down. Even the tallest can't hold the river with no outlet open.
pub fn cap_strength(bags_on_top: Stack) -> F64 {
  if bags_on_top == 0 { 0.0 } else { 6.5 + F64(bags_on_top) * 0.5 }
}

// Loads the seal with `head` for a while, and returns whether it gives way.
pub fn Boil.bear(edit self, head: F64, limit: F64, seconds: F64) -> Bool {
  proved require 0.0 <= seconds <= endurance_seconds
  claim if result { head > limit }
  claim identical(self, Boil { ..old self, strain: @strain, signs: @signs })

  @signs.overload = linger(@signs.overload, head > limit, seconds)
  change = seconds / endurance_seconds
  @strain = max(@strain + (if head > limit { change } else { -change }), 0.0)
  if @strain < 1.0 { return false }

  (@strain, @signs) = (0.0, Signs { flow: linger_seconds })
  true
}

// Notes the grains that have just come up, and the flow that brought them.
pub fn Boil.watch(edit self, grains: F64, outflow: F64, seconds: F64) {
  is_flowing = outflow >= least_flow
  @grain_rate += (grains - @grain_rate * seconds) * 0.35
  @signs.flow = linger(@signs.flow, is_flowing, seconds)
  @signs.sand = linger(@signs.sand, is_flowing and @grain_rate > muddy_rate, seconds)
}

test "a seal gives way after three seconds of overload, and recovers in between" {
  var boil = Boil { outlet: :toe, strength: 4.0 }
  for _ in 0..9 { expect not boil.bear(4.0, 4.0, 0.75) }
  for _ in 0..3 { expect not boil.bear(4.1, 4.0, 0.75) }
  expect not boil.bear(3.0, 4.0, 0.75) and boil.strain == 0.5
  expect not boil.bear(4.1, 4.0, 0.75)
  expect boil.bear(4.1, 4.0, 0.75) and boil.strain == 0.0
}

expect cap_strength(0) == 0.0 and cap_strength(1) == 7.0 and cap_strength(6) == 9.5
