// The winter's floods. Each one rises, holds its crest and falls, and each is higher than the last.
pub const low_water = 1.0
pub const flood_count = 3

const crests = [17.0, 18.6, 20.0]
const rising_seconds = 20.0
const cresting_seconds = 48.0
const falling_seconds = 14.0
pub const flood_seconds = rising_seconds + cresting_seconds + falling_seconds

pub type FloodNumber = Int where 1 <= it <= flood_count

pub data Flood { number: FloodNumber, seconds: F64 = 0.0 }

pub type Trend = rising | cresting | falling

pub fn Flood.crest(self) -> F64 { crests[@number - 1] }

pub fn Flood.highest_to_come(self) -> F64 {
  if @trend() is :falling { @level() } else { @crest() }
}

pub fn Flood.is_over(self) -> Bool { @seconds >= flood_seconds }

pub fn Flood.trend(self) -> Trend {
  if @seconds < rising_seconds { return :rising }
  if @seconds < rising_seconds + cresting_seconds { :cresting } else { :falling }
}

// How far the river is from low water to its crest, from 0.0 to 1.0.
pub fn Flood.strength(self) -> F64 {
  ease(@seconds / rising_seconds) * ease((flood_seconds - @seconds) / falling_seconds)
}

pub fn Flood.level(self) -> F64 { low_water + (@crest() - low_water) * @strength() }

fn ease(amount: F64) -> F64 {
  t = amount.clamp(0.0, 1.0)
  t * t * (3.0 - 2.0 * t)
}

expect Flood { number: 1 }.level() == 1.0
expect Flood { number: 1, seconds: 10.0 }.level() == 9.0
expect Flood { number: 3, seconds: 40.0 }.level() == 20.0
expect Flood { number: 3, seconds: 99.0 }.level() == 1.0
expect Flood { number: 1 }.crest() < Flood { number: 2 }.crest() < Flood { number: 3 }.crest()

test "the forecast is the highest level that's still to come" {
  number = each(1, 2, 3)
  floods = List.filled_by(90, second => Flood { number, seconds: F64(second) })
  for at, now in floods {
    expect floods[at..].map(later => later.level()).max() == now.highest_to_come()
    expect (now.trend() is :cresting) == (20 <= at < 68) and now.is_over() == (at >= 82)
  }
}
