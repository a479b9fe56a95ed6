// The flood that's to come, and what it inherits from the last.
part of valley

// The flood to get ready for. Between floods that's the next one, which hasn't begun to rise.
pub fn Valley.forecast(self) -> Flood {
  claim if is_night_shift(self) {
    result.number == @flood.number + 1 and result.seconds == 0.0
  } else {
    identical(result, @flood)
  }

  if @is_between_floods() { Flood { number: @flood.number + 1 } } else { @flood }
}

// The next flood comes to the same ground and the same bags. All else starts afresh.
pub fn Valley.begin_next_flood(edit self) {
  require @is_between_floods()
  claim @flood.number == old @flood.number + 1 and @flood.seconds == 0.0
  claim @phase is :flooding and is_unworn(@crest_wear) and @loosened_at is none
  claim identical(@ground, old @ground) and bags.is_replenished(old @bags, @bags)
  claim every at, spot in @boils {
    spot.strength == (old @boils)[at].strength and spot.strain == 0.0 and spot.signs.overload == 0.0
  }

  @bags.replace_lost()
  self = Valley {
    bags: @bags,
    ground: @ground,
    seepage: Seepage(),
    surface: Surface(low_water),
    boils: @boils.map(spot => spot.rested()),
    flood: Flood { number: @flood.number + 1 },
    rng: @rng,
  }
}
