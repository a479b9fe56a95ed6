// The player's sandbags. Each is on the pile, in a stack, torn or buried.
import ./layout { Outlet, Slot, slot_count, slot_width }

pub const supply = 36
pub const tallest_stack = 6
const replaced_at_dawn = 5
pub const bag_height = 1.75

// A ring's walls stand this many slots from its outlet.
pub const ring_radius = 2

// The pool between those walls runs this many columns each way from the outlet.
pub const pool_radius = 4

pub type Stack = Int where 0 <= it <= tallest_stack

pub type Bags {
  pub readonly pile: Int,
  pub readonly stacks: List<Stack>,
  pub readonly torn: Int,
  pub readonly buried: Int,
} where stacks.size == slot_count
  claim @pile + @stacks.sum() + @torn + @buried == supply
  claim @pile >= 0 and @torn >= 0 and @buried >= 0
  claim every slot in 0..slot_count { @stacks[slot] == 0 or is_level(slot) }

pub fn Bags.new() -> Bags {
  claim result.pile == supply

  Bags { pile: supply, stacks: List.filled(slot_count, 0), torn: 0, buried: 0 }
}

// Bags only stand on the crest and in the field.
pub fn is_level(slot: Slot) -> Bool {
  x = slot * slot_width
  layout.crest_start <= x < layout.crest_end or layout.bank_toe <= x < layout.yard_start
}

pub fn Bags.can_lay(self, slot: Slot) -> Bool {
  @pile > 0 and is_level(slot) and @stacks[slot] < tallest_stack
}

pub fn Bags.lay(edit self, slot: Slot) {
  spec fits = old @pile > 0 and is_level(slot) and old @stacks[slot] < tallest_stack

  claim @stacks[slot] == old @stacks[slot] + (if fits { 1 } else { 0 })
  claim every other in 0..slot_count { other == slot or @stacks[other] == (old @stacks)[other] }
  claim @torn == old @torn and @buried == old @buried

  if not @can_lay(slot) { return }
  @pile -= 1
  @stacks[slot] += 1
}

pub fn Bags.take_back(edit self, slot: Slot) {
  claim @stacks[slot] == max(old @stacks[slot] - 1, 0)
  claim every other in 0..slot_count { other == slot or @stacks[other] == (old @stacks)[other] }
  claim @torn == old @torn and @buried == old @buried

  if @stacks[slot] == 0 { return }
  @stacks[slot] -= 1
  @pile += 1
}

// Tears every bag in a stack, as when the pressure blows a cap off.
pub fn Bags.tear(edit self, slot: Slot) {
  claim @stacks[slot] == 0 and @torn == old @torn + old @stacks[slot] and @pile == old @pile
  claim every other in 0..slot_count { other == slot or @stacks[other] == (old @stacks)[other] }

  @torn += @stacks[slot]
  @stacks[slot] = 0
}

pub fn Bags.bury(edit self) {
  require @pile > 0

  @pile -= 1
  @buried += 1
}

pub fn Bags.replace_lost(edit self) {
  claim is_replenished(old self, self)

  for_buried = min(@buried, replaced_at_dawn)
  for_torn = min(@torn, replaced_at_dawn - for_buried)
  @buried -= for_buried
  @torn -= for_torn
  @pile += for_buried + for_torn
}

// Up to five lost bags are back on the pile, buried ones first, and no stack has changed.
pub spec fn is_replenished(before: Bags, after: Bags) -> Bool {
  after.pile == before.pile + min(before.buried + before.torn, 5)
    and after.buried == max(before.buried - 5, 0)
    and after.stacks == before.stacks
}

// Seen in cross-section, a ring is a wall on each side of its outlet.
pub fn ring_walls(outlet: Outlet) -> [Slot; 2] {
  [outlet.slot() - ring_radius, outlet.slot() + ring_radius]
}

// A ring only holds water up to its lower wall.
pub fn Bags.ring_height(self, outlet: Outlet) -> Stack {
  [left, right] = ring_walls(outlet)
  min(@stacks[left], @stacks[right])
}

pub fn Bags.can_raise_ring(self, outlet: Outlet) -> Bool {
  [left, right] = ring_walls(outlet)
  needed = if @stacks[left] == @stacks[right] { 2 } else { 1 }
  @ring_height(outlet) < tallest_stack and @pile >= needed
}

pub fn Bags.raise_ring(edit self, outlet: Outlet) {
  claim is_ringed(old self, self, outlet)
  claim if old @can_raise_ring(outlet) { @ring_height(outlet) == old @ring_height(outlet) + 1 }

  // No bag is spent on half a course, which would hold no more water than before.
  claim identical(self, old self) or @ring_height(outlet) > old @ring_height(outlet)
  claim @pile >= old @pile - 2

  if not @can_raise_ring(outlet) { return }
  [left, right] = ring_walls(outlet)
  height = @ring_height(outlet)
  if @stacks[left] == height { @lay(left) }
  if @stacks[right] == height { @lay(right) }
}

// What Ring does, said without the helpers that it uses: each wall comes up to one course above the
// lower of the two if the pile can pay for that, and no other stack changes.
pub spec fn is_ringed(before: Bags, after: Bags, outlet: Outlet) -> Bool {
  (left, right) = (outlet.slot() - 2, outlet.slot() + 2)
  course = min(before.stacks[left], before.stacks[right]) + 1
  cost = max(course - before.stacks[left], 0) + max(course - before.stacks[right], 0)
  fits = course <= tallest_stack and cost <= before.pile
  every slot, was in before.stacks {
    after.stacks[slot]
      == (if fits and (slot == left or slot == right) { max(was, course) } else { was })
  }
}

// The number of bags that lie right on top of an outlet.
pub fn Bags.cap(self, outlet: Outlet) -> Stack { @stacks[outlet.slot()] }
