import random
import ./digging { dig, flush, loosen, with_bursts }
import ./layout { Side, cell_at, cell_count }

fn open_places(ground: Sand) -> List<(Int, Int)> {
  List
    .filled_by(cell_count, cell => cell)
    .filter(cell => ground.is_open(cell))
    .map(cell => (cell / 30, cell % 30))
}

test "a press fills twenty cells from the tip, and a throat that burst stays open" {
  var ground = with_bursts([:toe])
  dig(edit ground, (85, 0), (62, 0))
  expect fill(edit ground, :toe)
  expect open_places(ground) == [(82, 0), (83, 0), (84, 0), (85, 0)] and ground.heaps[0] == 9

  expect fill(edit ground, :toe)
  expect open_places(ground) == [(85, 0)] and ground.missing.sum() == 0
  expect not can_fill(ground, :toe)
}

test "of cells as far along, the nearest to the riverbed goes first, and then the leftmost" {
  var ground = with_bursts([:toe])
  dig(edit ground, (85, 0), (85, 5))
  dig(edit ground, (85, 5), (19, 5))
  for (from, to) in [
    ((20, 5), (20, 6)), ((20, 5), (20, 4)), ((21, 5), (21, 4)), ((21, 4), (21, 3)),
  ] {
    dig(edit ground, from, to)
  }

  expect queue(ground, :toe)[..6].map(cell => (cell / 30, cell % 30))
    == [(21, 3), (20, 4), (19, 5), (20, 6), (21, 4), (20, 5)]

  // These two are under the riverbed at the same depth.
  dig(edit ground, (21, 3), (21, 2))
  dig(edit ground, (21, 2), (20, 2))
  dig(edit ground, (21, 2), (22, 2))
  expect queue(ground, :toe)[..2] == [cell_at(20, 2), cell_at(22, 2)]
}

test "a throat that was dug out is filled with its tunnel, which closes its outlet" {
  var ground = with_bursts([:molehill])
  dig(edit ground, (121, 0), (102, 0))
  expect ground.has_burst(:post) and not can_fill(ground, :post)
  expect fill(edit ground, :molehill)
  expect open_places(ground) == [(121, 0)] and not ground.has_burst(:post)
}

test "a press stops at a cell that can't be filled whole, and worn cells stay worn" {
  // Two of the cell's grains are heaped, and the third is still in the throat.
  var ground = with_bursts([:toe])
  for _ in 0..2 {
    expect loosen(edit ground, cell_at(84, 0), cell_at(85, 0))
    flush(edit ground, cell_at(85, 0))
  }

  expect loosen(edit ground, cell_at(84, 0), cell_at(85, 0))
  before = copy ground
  expect not fill(edit ground, :toe)
  expect not can_fill(before, :toe) and ground == before

  // A grain from the cell's own floor makes up the three.
  expect loosen(edit ground, cell_at(84, 1), cell_at(84, 0)) and can_fill(ground, :toe)
  expect fill(edit ground, :toe)
  expect open_places(ground) == [(85, 0)] and ground.heaps == [0, 0, 0, 0]
  expect ground.missing[cell_at(84, 1)] == 1 and ground.grains_in_water() == 1
}

test "a filled cell has its old grip, and its grains aren't mistaken for one that's still adrift" {
  var ground = with_bursts([:toe]), heads = List.filled(cell_count, 0.0)
  (throat, wall) = (cell_at(85, 0), cell_at(84, 0))
  dig(edit ground, (85, 0), (84, 0))
  expect loosen(edit ground, throat + 1, throat)
  expect fill(edit ground, :toe)
  expect ground.carried[throat]?.number == 3 and ground.cast_up(:toe)

  heads[wall] = 0.09
  expect not ground.lift(wall, throat, heads)
  heads[wall] = 0.1
  expect ground.lift(wall, throat, heads) and ground.carried[throat]?.number == 4
}

// The toe's tunnel has a trunk under the clay, and a branch that goes down from each of `forks`.
fn branched(forks: [Int], length: Int) -> Sand {
  var ground = with_bursts([:toe])
  dig(edit ground, (85, 0), (40, 0))
  for column in forks { dig(edit ground, (column, 0), (column, length)) }
  ground
}

fn filled_by_click(before: Sand, column: Int, row: Int) -> List<(Int, Int)> {
  var after = copy before
  expect fill_near(edit after, cell_at(column, row))
  open_places(before).filter(place => not after.is_open(cell_at(place.0, place.1)))
}

test "a click on a branch fills it from its end, and then goes on to the next nearest" {
  expect filled_by_click(branched([60, 70, 78], 15), 70, 3)
    == List.filled_by(15, k => (70, k + 1)) + List.filled_by(5, k => (78, k + 11))
}

test "a click on a trunk can't cut it, so it fills from the far end" {
  expect filled_by_click(branched([], 0), 84, 0) == List.filled_by(20, k => (40 + k, 0))
}

test "of two ends as near to the spot, a click takes the one that's farther along" {
  expect filled_by_click(branched([66, 74], 20), 70, 0) == List.filled_by(20, k => (66, k + 1))
}

test "a click fills none of another tunnel, however near it is" {
  var ground = with_bursts([:toe, :post])
  dig(edit ground, (85, 0), (100, 0))
  dig(edit ground, (103, 0), (101, 0))
  expect filled_by_click(ground, 101, 0) == [(101, 0), (102, 0)]
}

test "a click does nothing if the heaps can't fill the nearest end whole" {
  var ground = with_bursts([:toe])
  for _ in 0..3 {
    flush(edit ground, cell_at(85, 0))
    expect loosen(edit ground, cell_at(84, 0), cell_at(85, 0))
  }

  before = copy ground
  expect not fill_near(edit ground, cell_at(84, 0)) and ground == before
}

// The rest of this file compares filling with a slow model, written from the tickets' words.
data Model { missing: List<Int>, reach: List<Int?>, adrift: List<Bool>, heaps: List<Int> }

fn model_of(ground: Sand) -> Model {
  Model {
    missing: ground.missing.map(count => Int(count)),
    reach: ground.reach,
    adrift: ground.carried.map(grain => grain is not none),
    heaps: ground.heaps,
  }
}

// The next cell toward a throat, looking left, right, up and down.
fn Model.next_out(self, cell: Int) -> Int? {
  steps = try @reach[cell]
  [cell - 30, cell + 30, cell - 1, cell + 1].first_where(next => {
    0 <= next < cell_count and (next % 30 - cell % 30).abs() <= 1 and @reach[next] == steps - 1
  })
}

// Walks from a hollow to the throat that burst.
fn Model.throat_of(self, start: Int) -> Int? {
  var cell = start
  while (try @reach[cell]) > 0 { cell = try @next_out(cell) }
  cell
}

// A click has a `spot`, and the button has none.
fn Model.fill(edit self, outlet: Outlet, spot: Int? = none) {
  throat = outlet.column * 30
  for _ in 0..20 {
    tunnel = List
      .filled_by(cell_count, cell => cell)
      .filter(cell => cell != throat and @throat_of(cell) == throat)
    ways_out = Set.of(tunnel.filter_map(cell => @next_out(cell)))
    cell = tunnel.filter(cell => spot is none or not ways_out.has(cell)).min_by(cell => {
      (x, y) = (cell / 30, cell % 30)
      distance = spot.map(at => (x - at / 30).pow(2) + (y - at % 30).pow(2)) else 0
      (distance, -(@reach[cell] else 0), max(x - 22, 0).pow(2) + y.pow(2), x)
    }) else return

    needed = if @adrift[cell] { 2 } else { 3 }
    if @heaps.sum() < needed { return }
    for _ in 0..needed {
      source = [Int(outlet), 0, 1, 2, 3].first_where(at => @heaps[at] > 0) else panic("it's there")
      @heaps[source] -= 1
    }

    (@missing[cell], @reach[cell], @adrift[cell]) = (0, none, false)
  }
}

// Wears at the walls of random hollows, mostly the newest, and leaves some of the grains adrift.
fn wear(edit ground: Sand, edit rng: random.Rng, tries: Int) {
  var hollows = tracing.hollows(ground)
  for _ in 0..tries {
    hollow = hollows[hollows.size - 1 - rng.below(rng.below(hollows.size) + 1)]
    wall = layout.neighbor(hollow, [Side.left, :left, :right, :right, :above, :below][rng.below(6)])
      else continue
    for _ in 0..=rng.below(3) {
      flush(edit ground, hollow)
      if loosen(edit ground, wall, hollow) and ground.is_open(wall) { hollows.push(wall) }
    }

    if rng.chance(0.7) { flush(edit ground, hollow) }
  }
}

// Wears random tunnels before each night, and then has `fill_both` make each of that night's moves
// on the ground and on the model. It returns whether the real one said that it had filled anything.
fn compare_with_model<Move>(
  seed: u16,
  bursts: [Outlet; 2],
  nights: [List<Move>],
  fill_both: fn(edit Sand, edit Model, Move) -> Bool,
) {
  var ground = with_bursts(bursts), rng = random.new(seed)

  // A trench under the clay makes it likely that tunnels meet, and that a throat is dug out.
  dig(edit ground, (bursts[0].column, 0), (70 + rng.below(80), 0))
  for moves in nights {
    wear(edit ground, edit rng, rng.below(300))
    for move in moves {
      before = model_of(ground)
      var model = copy before
      has_worked = fill_both(edit ground, edit model, move)
      expect model_of(ground) == model and has_worked == (model != before)
      for cell in tracing.hollows(ground) {
        expect model.throat_of(cell) == before.throat_of(cell) and model.throat_of(cell) is not none
      }
    }
  }
}

type Presses = List<Outlet> where it.size <= 6

test "Fill agrees with the model, and leaves every hollow a way to its own outlet" (
  seed: u16,
  bursts: [Outlet; 2],
  nights: [Presses; 2],
) {
  set_time_limit(120s)
  compare_with_model(seed, bursts, nights, (edit ground, edit model, outlet) => {
    model.fill(outlet)
    is_offered = can_fill(ground, outlet)
    expect fill(edit ground, outlet) == is_offered
    is_offered
  })
}

type Picks = List<u16> where it.size <= 5

test "a click agrees with the model, and leaves every hollow a way to its own outlet" (
  seed: u16,
  bursts: [Outlet; 2],
  nights: [Picks; 2],
) {
  set_time_limit(120s)
  compare_with_model(seed, bursts, nights, (edit ground, edit model, pick) => {
    spots = tracing.hollows(ground).filter(cell => ground.reach[cell] != 0)
    if spots.is_empty() { return false }
    spot = spots[Int(pick) % spots.size]
    outlet = Outlet.all.first_where(outlet => model.throat_of(spot) == outlet.column * 30)
      else panic("a hollow has a way out")
    model.fill(outlet, spot: spot)
    fill_near(edit ground, spot)
  })
}
