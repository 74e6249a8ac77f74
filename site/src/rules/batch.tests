import ./customer { Customer }
import ./day { Day }
import ./grid { column_of, row_of }
import ./order { Order }
import ./stick { Stick }
import ./sugar { Grains }
import ./texture { Texture, texture_of }

fn wait_until(edit batch: Batch, is_ready: fn(F64, F64) -> Bool) {
  while not is_ready(batch.temperature(), batch.balance()) { _ = batch.tick(false) }
}

fn hold(edit batch: Batch, ticks: Int) {
  for _ in 0..ticks { _ = batch.tick(true) }
}

// Dips through two cool spells, and waits in the air until the syrup is well warmed.
fn crowded_batch(seed: Int) -> Batch {
  var batch = Batch(seed)
  for _ in 0..2 {
    wait_until(edit batch, (temperature, balance) => temperature < balance)
    while batch.temperature() < batch.balance() - 5.0 or batch.depth < travel {
      hold(edit batch, 1)
    }

    wait_until(edit batch, (temperature, balance) => temperature > balance + 10.0)
  }

  batch
}

fn count_sized(batch: Batch, from: Int, to: Int) -> Int {
  batch.crystals.count(crystal => from <= crystal.size() <= to)
}

test "nothing happens to a string in the air" {
  var batch = Batch(1)
  grains = batch.sugar.grains
  for _ in 0..300 { expect batch.tick(false).is_empty() }
  expect batch.sugar.grains == grains and batch.crystals.size == 7 and batch.age == 0
}

test "each string is different, and starts with seven tiny crystals" (seed: u16) {
  batch = Batch(seed)
  expect count_sized(batch, 1, 19) == 7 and batch.crystals.size == 7
  expect batch.sugar.grains != Batch(Int(seed) + 1).sugar.grains
}

test "syrup that has given up its sugar has to be cooler to give more" {
  (fresh, thinned) = (Batch(1), crowded_batch(1))
  expect 65.5 < fresh.balance() < 66.0 and thinned.balance() < fresh.balance() - 2.0
}

test "cool syrup only adds to the string, and warm syrup only takes from it" {
  var batch = Batch(2), gained = 0, lost = 0
  for _ in 0..240 {
    (before, balance) = (batch.sugar.on_string(), batch.balance())
    hold(edit batch, 1)
    change = batch.sugar.on_string() - before
    expect if batch.temperature() > balance { change <= 0 } else { change >= 0 }
    gained += max(change, 0)
    lost += max(-change, 0)
  }

  expect gained > 300 and lost > 300
}

test "a brief warm dip clears the tiny crystals and keeps the big ones" {
  var batch = crowded_batch(each(1..4))
  tiny = batch.crystals.filter(crystal => crystal.size() < 10).map(crystal => crystal.id)
  big = batch.crystals.filter(crystal => crystal.size() > 60).map(crystal => crystal.id)
  expect tiny.size > 20 and big.size > 3

  hold(edit batch, 28)
  expect not batch.crystals.any(crystal => tiny.has(crystal.id))
  expect batch.crystals.count(crystal => big.has(crystal.id)) == big.size
}

test "a long warm dip drops the big crystals to the bottom, where they melt later" {
  var batch = crowded_batch(each(1..4))
  hold(edit batch, 75)
  expect batch.worst_drop > 40 and count_sized(batch, 40, 6000) <= 1
  expect batch.sugar.fallen > 100

  for _ in 0..1200 { _ = batch.tick(false) }
  expect batch.sugar.fallen == 0
}

test "dipping only the tip leaves the top of the string alone" {
  var batch = Batch(3)
  top = batch.sugar.grains[..site_at(0, 52)].list()
  before = batch.sugar.on_string()
  for _ in 0..100 { _ = batch.tick(batch.depth < 60) }
  expect batch.sugar.grains[..site_at(0, 52)] == top and batch.sugar.on_string() > before
}

test "a string that's hot through melts nothing above the surface" {
  var batch = crowded_batch(each(1..4)), hot_ticks = 0
  while batch.zone() == :warm {
    before = batch.sugar.grains
    fallen = batch.tick(batch.depth < 60)
    for site in 0..site_at(0, min(batch.waterline(), rows - 1)) {
      if batch.sugar.grains[site] == before[site] { continue }
      expect fallen.any(piece => piece.id == before[site] and piece.sites.has(site))
    }

    if batch.string_heat_share() == 1.0 { hot_ticks += 1 }
  }

  expect hot_ticks >= 20
}

test "fallen pieces melt back whenever the syrup is warm, and at no other time" {
  var batch = crowded_batch(1), warm_ticks = 0, cool_ticks = 0
  hold(edit batch, 75)
  while batch.is_dipped() { _ = batch.tick(false) }

  dips_when_cool = each(false, true)
  while batch.sugar.fallen > 0 and cool_ticks < 300 {
    (before, balance) = (batch.sugar.fallen, batch.balance())
    _ = batch.tick(dips_when_cool and batch.zone() == :cold)
    if batch.temperature() > balance {
      expect before - before / 50 - 1 <= batch.sugar.fallen < before
      warm_ticks += 1
    } else {
      expect batch.sugar.fallen == before
      cool_ticks += 1
    }
  }

  expect warm_ticks > 100 and cool_ticks > 100
}

// Dips until the string is hot through, and returns how many ticks it spent in the syrup.
fn heat_through(edit batch: Batch) -> Int {
  var ticks = 0
  while batch.string_heat_share() < 1.0 {
    hold(edit batch, 1)
    if batch.is_dipped() { ticks += 1 }
  }

  ticks
}

test "a string is hot through after 2.4 seconds, and takes half as long to cool in the air" {
  var batch = crowded_batch(1)
  expect heat_through(edit batch) == 48 and ticks_a_second == 20
  expect batch.worst_drop < 20

  var ticks_in_air = 0
  while batch.string_heat_share() > 0.0 {
    _ = batch.tick(false)
    if not batch.is_dipped() { ticks_in_air += 1 }
  }

  expect ticks_in_air == 24
}

test "big crystals keep their roots until the string is hot through, and then soon lose them" {
  var batch = crowded_batch(each(1..4))
  roots = batch.crystals
    .filter(crystal => crystal.size() > 100)
    .map(crystal => batch.habits[crystal.id].seed)
  while batch.string_heat < 47 { hold(edit batch, 1) }
  expect roots.size > 2 and roots.all(site => batch.sugar.grains[site] is not none)
  hold(edit batch, 30)
  expect roots.all(site => batch.sugar.grains[site] is none)
}

test "lifting for a moment doesn't make a hot string safe to dip again" {
  var batch = crowded_batch(each(1..4))
  hold(edit batch, 36)
  while batch.is_dipped() { _ = batch.tick(false) }
  expect batch.worst_drop < 20
  hold(edit batch, 36)
  expect batch.worst_drop >= 20
}

test "the warning comes in time to lift a string from the bottom of its dip" {
  var batch = crowded_batch(each(1..4))
  while not batch.should_lift() { hold(edit batch, 1) }
  expect batch.string_heat == 29

  hold(edit batch, 8)  // The player takes 0.4 seconds to let go.
  while batch.is_dipped() {
    _ = batch.tick(false)
    expect batch.string_heat_share() < 1.0
  }

  expect batch.worst_drop < 20 and not batch.should_lift()
}

fn size_of(crystals: [Crystal], id: Int) -> Int {
  crystals.first_where(crystal => crystal.id == id)?.size() else 0
}

test "until the string is hot through, no crystal melts away before a smaller one" {
  var batch = crowded_batch(each(1..4))
  hold(edit batch, 10)
  for _ in 0..30 {
    before = batch.crystals.sorted_by(crystal => crystal.size())
    fallen = batch.tick(true)
    unmelted = before.map(crystal => {
      size_of(batch.crystals, crystal.id) + size_of(fallen, crystal.id)
    })

    expect unmelted == unmelted.sorted()
  }
}

// A plain model of what the string holds, which sweeps the grid until it finds no more.
fn held_count(grains: Grains) -> Int {
  var held = Set<(Int, Int)>()
  for row in 0..82 {
    for column in 31..=32 { held.add((column, row)) }
  }

  loop {
    known = held.size
    for site, grain in grains {
      if grain is none { continue }
      (x, y) = (column_of(site), row_of(site))
      if [(x - 1, y), (x + 1, y), (x, y - 1), (x, y + 1)].any(place => held.has(place)) {
        held.add((x, y))
      }
    }

    if held.size == known { return known - 2 * 82 }
  }
}

// How long the button is held, and then how long it's let go, in ticks.
data Press { down: Int where 0 <= it <= 150, up: Int where 0 <= it <= 60 }
type Presses = List<Press> where it.size <= 4

test "however the button is pressed, the crystals account for every grain" (
  seed: u16,
  presses: Presses,
) {
  set_time_limit(2m)
  var batch = Batch(seed), worst_drop = 0
  for press in presses {
    for tick in 0..press.down + press.up {
      for piece in batch.tick(tick < press.down) { worst_drop = max(worst_drop, piece.size()) }
      hanging = batch.crystals.sum(crystal => crystal.size())
      expect batch.sugar.dissolved + hanging + batch.sugar.fallen == 6000
    }

    expect held_count(batch.sugar.grains) == batch.sugar.on_string()
    expect batch.worst_drop == worst_drop
  }
}

test "a new string over the same pot leaves the bottom as it was, and has dropped nothing" {
  var batch = crowded_batch(1)
  hold(edit batch, 75)
  next = batch.restrung(2)
  expect batch.worst_drop > 40 and next.worst_drop == 0 and next.clock == batch.clock
  expect next.sugar.fallen == batch.sugar.fallen > 100 and next.crystals.size == 7
}

test "a new string gets what the syrup has, even with nearly all of the sugar at the bottom" {
  fallen = each(600, 5950, 5997, 6000)
  sugar = Batch(1, fallen: fallen).restrung(2).sugar
  expect sugar.fallen == fallen and sugar.dissolved + sugar.on_string() == 6000 - fallen
}

// The figures were recorded before there was a Snap. The game grows, melts and drops crystals.
test "a game with no snap plays as it always has" {
  var batch = Batch(5), trail = 0
  for tick in 0..800 {
    _ = batch.tick(tick < 130 or 260 < tick < 440 or 500 < tick < 620 or tick > 740)
    sites = batch.crystals.sum(crystal => crystal.id * crystal.sites.sum(site => Int(site)))
    trail = (31 * trail + sites + batch.sugar.fallen) % 1_000_003
  }

  expect (batch.sugar.on_string(), batch.sugar.fallen, batch.worst_drop, trail)
    == (1258, 20, 48, 400585)
}

// A lifted string over cool syrup, 20 seconds after its first press. Its crystals, oldest first,
// have just these sites, each of which has to touch an earlier one or the string.
pub fn string_with(crystals: [List<Site>]) -> Batch {
  var sugar = Sugar(), habits = List<Habit>(), rng = random.new(1)
  for id, sites in crystals {
    expect sugar.seed(sites[0], 0)
    habits.push(Habit.random(sites[0], edit rng))
    for site in sites[1..] { sugar.grow([Bud { site, crystal: id }], 0) }
  }

  batch = Batch { sugar, crystals: crystals_in(sugar.grains), clock: 30, age: 400, habits, rng }
  expect sizes(batch.crystals) == crystals.map(sites => sites.size) and batch.zone() == :cool
  batch
}

// A crystal that stands on ten rows of the string's right side, from this one down.
pub fn block(row: Int, grains: Int) -> List<Site> {
  List.filled_by(grains, i => site_at(33 + i / 10, row + i % 10))
}

// Crystals of one grain, on both sides of the string from its top.
fn specks(count: Int) -> List<List<Site>> {
  List.filled_by(count, i => [site_at(30 + 3 * (i % 2), i / 2)])
}

fn sizes(crystals: [Crystal]) -> List<Int> { crystals.map(crystal => crystal.size()) }

fn ledger(batch: Batch) -> (Int, Int, Int) {
  (batch.sugar.dissolved, batch.sugar.on_string(), batch.sugar.fallen)
}

test "each snap takes the biggest crystal to the bottom, until the string is bare" {
  var batch = string_with([block(5, 150), block(30, 200), block(55, 12)])
  expect ledger(batch) == (5638, 362, 0)
  expect sizes(batch.snap()) == [200]
  expect ledger(batch) == (5638, 162, 200) and texture_of(batch.crystals).large == 1
  expect sizes(batch.snap()) == [150]
  expect ledger(batch) == (5638, 12, 350)
  expect sizes(batch.snap()) == [12]
  expect batch.worst_drop == 200 and (batch.clock, batch.age) == (30, 400)

  bare = copy batch.sugar
  expect not batch.can_snap() and batch.snap().is_empty() and batch.sugar == bare
}

test "a snapped crystal lies at the bottom until the syrup is warm" {
  var batch = string_with([block(30, 200)])
  _ = batch.snap()
  while batch.zone() != :warm {
    expect batch.sugar.fallen == 200
    _ = batch.tick(false)
  }

  for _ in 0..480 { _ = batch.tick(false) }
  expect ledger(batch) == (6000, 0, 0)
}

test "a snap saves a Hoarfrost, for two stars" {
  var batch = string_with(specks(95) + [block(72, 125)])
  expect Stick.of(batch, :hoarfrost, :mint, Clock.now()).stars == 0
  _ = batch.snap()
  stick = Stick.of(batch, :hoarfrost, :mint, Clock.now())
  expect (stick.stars, stick.seconds, stick.gems.size) == (2, 20, 95)
}

test "at the market a snap costs the tip, and its crystal stays in the pot for the next string" {
  var day = Day(2, 0), batch = string_with(specks(60) + [block(72, 130)])
  expect day.customer(:first) is Customer { order: :hoarfrost, portion: :small, .. }
  expect not day.can_sell(:first, 0, texture_of(batch.crystals))
  _ = batch.snap()
  expect day.sell(:first, 0, texture_of(batch.crystals), batch.worst_drop)?.coins == 15
  next = batch.restrung(2)
  expect day.takings() == 15 and next.sugar.fallen == 130 and next.worst_drop == 0
}

test "of two that are as big the older is snapped, which costs a star unless it's tiny" {
  (grains, stars) = each((19, 3), (20, 2))
  (older, newer) = each((10, 50), (50, 10))
  var batch = string_with([block(older, grains), block(newer, grains)])
  expect batch.snap().map(piece => piece.id) == [0]
  expect batch.crystals.map(crystal => crystal.id) == [1] and batch.worst_drop == grains
  expect Order.first_taste.stars_for(Texture { grains: 1000 }, 0, batch.worst_drop) == stars
}

test "what hung on only by the snapped crystal falls with it, and the rest stays" {
  frost = [site_at(36, 12), site_at(37, 12)]

  // It's seeded on the big one, and reaches the string.
  bridge = [site_at(34, 20), site_at(33, 20)]
  var batch = string_with([block(10, 30), frost, bridge, [site_at(38, 12)]])
  expect sizes(batch.snap()) == [30, 2, 1]
  expect ledger(batch) == (5965, 2, 33) and batch.worst_drop == 30
}

test "a crystal that has been cut in two is measured and snapped as one" {
  var batch = string_with([block(10, 10), block(40, 8)])
  _ = batch.sugar.melt([site_at(33, 14)])
  batch.crystals = crystals_in(batch.sugar.grains)
  expect sizes(batch.snap()) == [9] and sizes(batch.crystals) == [8]
}

test "nothing is snapped before the first press, or while any of the string is in the syrup" {
  var batch = Batch(1), could_snap = List<Bool>()
  for is_held_down in [false, true, true, true, false, false, false] {
    _ = batch.tick(is_held_down)
    var tried = copy batch
    could_snap.push(not tried.snap().is_empty())
    expect (tried.sugar == batch.sugar) == not batch.can_snap()
  }

  expect could_snap == [false, true, false, false, false, true, true]
}

// A plain model of a snap, which takes the biggest crystal, or the oldest of several. Returns its
// size and the other grains.
fn model_snap(grains: Grains) -> (Int, Grains) {
  var size = 0, biggest = 0
  for id in 0..=(grains.filter_map(grain => grain).max() else 0) {
    count = grains.count(grain => grain == id)
    if count > size { (size, biggest) = (count, id) }
  }

  (size, grains.map(grain => if grain == biggest { none } else { grain }))
}

test "on real candy, snap after snap does what a plain model does" {
  set_time_limit(2m)
  var batch = crowded_batch(each(1..4)), snaps = 0
  if each(false, true) { hold(edit batch, 45) }  // This leaves some crystals barely attached.
  while batch.is_dipped() { _ = batch.tick(false) }
  while batch.sugar.on_string() > 0 {
    (size, rest) = model_snap(batch.sugar.grains)
    (dissolved, worst_drop) = (batch.sugar.dissolved, batch.worst_drop)
    fallen = batch.snap()
    expect batch.crystals.all(crystal => crystal.sites.all(site => rest[site] == crystal.id))
    expect batch.sugar.on_string() == held_count(rest) and batch.sugar.dissolved == dissolved
    expect sizes(fallen).max() == size and batch.worst_drop == max(worst_drop, size)
    snaps += 1
  }

  expect snaps >= 2
}
