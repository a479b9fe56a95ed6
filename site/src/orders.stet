// What the player can do with the bags.
import ./bags { Bags }
import ./layout { Slot, slot_width }

pub type Order = lay(Slot) | take_back(Slot)

pub fn Order.carry_out(self, edit stock: Bags) {
  match self {
    :lay(slot) => stock.lay(slot)
    :take_back(slot) => stock.take_back(slot)
  }
}

// The slot at a place in the cross-section, if bags can stand there.
pub fn slot_at(x: F32) -> Slot? {
  slot = try Slot.of(try (x / F32(slot_width)).floor().to_int())
  if bags.is_level(slot) { slot } else { none }
}

expect slot_at(78) == 26 and slot_at(80.9) == 26 and slot_at(81) == 27
expect slot_at(each(-1.0, 10.0, 70.0, 170.0, 999.0)) is none
