// What the player can do with the bags.
import ./bags { Bags }
import ./layout { Outlet, Slot, slot_width }

const first_crest_slot = layout.crest_start / slot_width
const last_crest_slot = layout.crest_end / slot_width - 1

pub type Order =
  | lay(Slot)
  | take_back(Slot)
  | ring(Outlet)
  | clear(Outlet)
  | raise_crest
  | clear_crest

pub fn Order.carry_out(self, edit stock: Bags) {
  // Slots 16 to 18 are the crest.
  claim match self {
    :lay(slot) => is_laid(old stock, stock, slot)
    :take_back(slot) => is_only_change(old stock, stock, slot, max(old stock.stacks[slot] - 1, 0))
    :ring(outlet) => bags.is_ringed(old stock, stock, outlet)
    :raise_crest => is_laid(old stock, stock, 17)
    :clear_crest => is_cleared(old stock, stock, 16, 18)
    :clear(outlet) => is_cleared(old stock, stock, outlet.slot() - 2, outlet.slot() + 3)
  }

  // No order costs the player a bag, and no button at one outlet touches another's ring or cap.
  claim stock.torn == old stock.torn and stock.buried == old stock.buried
  claim if self is :ring(outlet) | :clear(outlet) {
    every other: Outlet {
      other == outlet
        or (stock.ring_height(other) == (old stock).ring_height(other)
          and stock.cap(other) == (old stock).cap(other))
    }
  }

  match self {
    :lay(slot) => stock.lay(slot)
    :take_back(slot) => stock.take_back(slot)
    :ring(outlet) => stock.raise_ring(outlet)
    :raise_crest => stock.lay(first_crest_slot + 1)
    :clear_crest => clear_slots(edit stock, first_crest_slot, last_crest_slot)
    :clear(outlet) => {
      // This takes in the gap before the next ring, so that any bag can be cleared by some button.
      [left, right] = bags.ring_walls(outlet)
      clear_slots(edit stock, left, right + 1)
    }
  }
}

pub spec fn is_laid(before: Bags, after: Bags, slot: Slot) -> Bool {
  is_only_change(
    before,
    after,
    slot,
    before.stacks[slot] + (if before.can_lay(slot) { 1 } else { 0 }),
  )
}

spec fn is_only_change(before: Bags, after: Bags, changed: Slot, height: Int) -> Bool {
  every slot, was in before.stacks {
    after.stacks[slot] == (if slot == changed { height } else { was })
  }
}

spec fn is_cleared(before: Bags, after: Bags, first: Int, last: Int) -> Bool {
  every slot, was in before.stacks {
    after.stacks[slot] == (if first <= slot <= last { 0 } else { was })
  }
}

pub fn Order.would_change(self, stock: Bags) -> Bool {
  var tried = copy stock
  @carry_out(edit tried)
  tried != stock
}

fn clear_slots(edit stock: Bags, first: Slot, last: Slot) {
  claim is_cleared(old stock, stock, first, last) and stock.torn == old stock.torn
  claim stock.buried == old stock.buried

  for slot in first..=last {
    while stock.stacks[slot] > 0 { stock.take_back(slot) }
  }
}

// The slot at a place in the cross-section, if bags can stand there.
pub fn slot_at(x: F32) -> Slot? {
  slot = try Slot.of(try (x / F32(slot_width)).floor().to_int())
  if bags.is_level(slot) { slot } else { none }
}

// The nearest slot to one side where bags can stand. At either end, that's `from` itself.
pub fn next_slot(from: Slot, step: Int) -> Slot {
  var slot = from
  loop {
    slot = Slot.of(slot + step) else return from
    if bags.is_level(slot) { return slot }
  }
}

expect next_slot(18, 1) == 26 and next_slot(26, -1) == 18 and next_slot(27, 1) == 28
expect next_slot(16, -1) == 16 and next_slot(48, 1) == 48
expect slot_at(78) == 26 and slot_at(80.9) == 26 and slot_at(81) == 27
expect slot_at(each(-1.0, 10.0, 70.0, 170.0, 999.0)) is none

test "the Clear buttons between them reach every bag" (slots: List<Slot>) {
  var stock = Bags()
  for slot in slots { stock.lay(slot) }
  Order.clear_crest.carry_out(edit stock)
  for outlet in Outlet.all { Order.clear(outlet).carry_out(edit stock) }
  expect stock.pile == 36
}

test "an order is only offered if it would move a bag" {
  var stock = Bags()
  expect Order.ring(:toe).would_change(stock) and not Order.clear(:toe).would_change(stock)
  for _ in 0..6 { stock.raise_ring(:toe) }
  expect Order.clear(:toe).would_change(stock) and not Order.ring(:toe).would_change(stock)
}
