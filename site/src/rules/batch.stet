// One string's time over the pot, which moves on a tick at a time.
import random { Rng }
import ./changes { has_come_loose, is_first_to_snap, is_growth, is_melting, is_snapped_off }
import ./crystal { Crystal, crystals_in, is_census }
import ./gem { Gem }
import ./grid { Site, row_of, rows, site_at, site_count, string_left }
import ./growing
import ./habit { Habit }
import ./heat { Zone }
import ./melting
import ./sugar { Bud, Sugar }

pub const ticks_a_second = 20
pub const tick_seconds = 1.0 / F64(ticks_a_second)

// The string travels this many rows between its hook and the bottom of a dip, in half a second.
pub const travel = 120
const rows_a_tick = 12
pub const rows_a_second = F64(rows_a_tick * ticks_a_second)

// The string is hot through once it has taken up this much heat.
const hot_through = 48

// The first row that's under the surface. It's past the last row while the string is out.
pub fn waterline_at(depth: Int) -> Int { travel - 8 - depth }

pub type Batch {
  pub readonly sugar: Sugar,
  pub readonly crystals: List<Crystal> = [],
  // The stove's own clock, which runs on from one batch to the next.
  pub readonly clock: Int,
  // The ticks since the first dip.
  pub readonly age: Int where it >= 0 = 0,
  // How many rows the string has been let down.
  pub readonly depth: Int where 0 <= it <= travel = 0,
  // How much heat the string has taken up, in ticks of warm syrup.
  pub readonly string_heat: Int where 0 <= it <= hot_through = 0,
  // The grains in the biggest crystal that has fallen.
  pub readonly worst_drop: Int = 0,
  habits: List<Habit> = [],
  rng: Rng,
}
  // Orders are judged by `crystals`, which is always just what's on the string.
  claim is_census(@crystals, @sugar.grains)
  claim @habits.size == @sugar.seeded

// A string starts with a few small crystals, as if it had been rolled in sugar.
pub fn Batch.new(seed: Int, clock: Int = 0, fallen: Int = 0) -> Batch {
  claim result.clock == clock and result.age == 0 and result.depth == 0 and result.string_heat == 0
  claim result.sugar.fallen == fallen and result.worst_drop == 0

  var sugar = Sugar(fallen: fallen), habits = List<Habit>(), rng = random.new(seed)
  for i in 0..7 {
    column = if i % 2 == 0 { string_left - 1 } else { string_left + 2 }
    site = site_at(column, 10 + 11 * i + rng.below(5))
    if sugar.seed(site, 0) { habits.push(Habit.random(site, edit rng)) }
  }

  for _ in 0..4 {
    buds = buds_of(crystals_in(sugar.grains), habits, sugar.wet_sites(0), 1.0, 0.6, edit rng)
    sugar.grow(buds, 0)
  }

  crystals = crystals_in(sugar.grains)
  Batch { sugar, crystals, clock, habits, rng }
}

// A new string over the same pot.
pub fn Batch.restrung(self, seed: Int) -> Batch {
  claim result.clock == @clock
    and result.age == 0
    and result.string_heat == 0
    and result.worst_drop == 0

  // The bottom stays, and the syrup is topped up by just the grains that left on the old string.
  // The new string's first crystals come out of that.
  claim result.sugar.fallen == @sugar.fallen
  claim result.sugar.dissolved + result.sugar.on_string() == @sugar.dissolved + @sugar.on_string()

  Batch(seed, clock: @clock, fallen: @sugar.fallen)
}

pub fn Batch.seconds(self) -> Int { @age / ticks_a_second }
pub fn Batch.temperature(self) -> F64 { heat.temperature_at(F64(@clock) * tick_seconds) }
pub fn Batch.balance(self) -> F64 { heat.balance_for(@sugar.dissolved) }
pub fn Batch.zone(self) -> Zone { heat.zone_of(@temperature(), @balance()) }

pub fn Batch.waterline(self) -> Int { waterline_at(@depth) }
pub fn Batch.string_heat_share(self) -> F64 { F64(@string_heat) / F64(hot_through) }

pub fn Batch.is_dipped(self) -> Bool {
  // It's dipped as soon as the lowest row, where a grain could hang, is under the surface.
  claim result == (row_of(site_count - 1) >= waterline_at(@depth))

  @waterline() < rows
}

// Whether to warn the player. That starts before the string is hot through, to leave time to react.
pub fn Batch.should_lift(self) -> Bool {
  @string_heat_share() >= 0.6 and @is_dipped() and @zone() == :warm
}

pub fn Batch.gem_of(self, crystal: Crystal) -> Gem {
  Gem { size: crystal.size(), corners: @habits[crystal.id].outline(crystal.sites) }
}

pub fn Batch.gems(self) -> List<Gem> { @crystals.map(crystal => @gem_of(crystal)) }

// A tick moves the stove on first, and the sugar then feels that temperature.
pub spec fn was_warm(before: Batch, after: Batch) -> Bool { after.temperature() > before.balance() }

// Whether `worst` is the biggest of these pieces, or the earlier worst if none of them beats that.
pub spec fn is_worst_drop(worst: Int, earlier: Int, pieces: [Crystal]) -> Bool {
  worst >= earlier
    and (every piece in pieces { piece.size() <= worst })
    and (worst == earlier or any piece in pieces { piece.size() == worst })
}

// Returns what fell from the string.
pub fn Batch.tick(edit self, is_held_down: Bool) -> List<Crystal> {
  // A string that's in the air neither gains nor loses a grain.
  claim if not @is_dipped() { @sugar.grains == (old @sugar).grains and result.is_empty() }

  // Cool syrup only adds and warm syrup only takes, each under the surface as it now stands.
  claim if was_warm(old self, self) {
    is_melting((old @sugar).grains, @sugar.grains, waterline_at(@depth), result)
  } else {
    is_growth((old @sugar).grains, @sugar.grains, waterline_at(@depth), (old @sugar).seeded)
      and result.is_empty()
  }

  claim every piece in result { has_come_loose(piece, (old @sugar).grains, @sugar.grains) }

  // What falls goes to the bottom. What lay there melts back when the syrup is warm, and only then.
  claim if was_warm(old self, self) and (old @sugar).fallen > 0 {
    0 <= @sugar.fallen - result.sum(piece => piece.size()) < (old @sugar).fallen
  } else {
    @sugar.fallen - result.sum(piece => piece.size()) == (old @sugar).fallen
  }

  // The string takes up heat only in warm syrup, and loses it twice as fast anywhere else.
  claim @string_heat
    == if was_warm(old self, self) and @is_dipped() {
      min(old @string_heat + 1, hot_through)
    } else {
      max(old @string_heat - 2, 0)
    }

  // The two figures that stars are given for.
  claim @age == if old @age == 0 and not is_held_down { 0 } else { old @age + 1 }
  claim is_worst_drop(@worst_drop, old @worst_drop, result)

  claim @clock == old @clock + 1
  claim @depth
    == if is_held_down {
      min(old @depth + rows_a_tick, travel)
    } else {
      max(old @depth - rows_a_tick, 0)
    }

  @clock += 1
  if is_held_down or @age > 0 { @age += 1 }
  @depth = (@depth + if is_held_down { rows_a_tick } else { -rows_a_tick }).clamp(0, travel)

  is_warm = @zone() == :warm
  @string_heat =
    (@string_heat + if is_warm and @is_dipped() { 1 } else { -2 }).clamp(0, hot_through)
  if is_warm { @sugar.reclaim(@sugar.fallen.ceil_div(120)) }
  if not @is_dipped() { return [] }

  if is_warm { return @melt() }
  @crystallize()
  []
}

fn Batch.crystallize(edit self) {
  claim is_growth((old @sugar).grains, @sugar.grains, waterline_at(@depth), (old @sugar).seeded)
  claim @sugar.fallen == (old @sugar).fallen and @worst_drop == old @worst_drop
  claim (@clock, @age, @depth, @string_heat) == old (@clock, @age, @depth, @string_heat)

  chill = (@balance() - @temperature()) / heat.cold_margin
  waterline = @waterline()
  wet = @sugar.wet_sites(waterline)
  if growing.seed_site(@sugar.grains, wet, chill, tick_seconds, edit @rng) is some(site) {
    if @sugar.seed(site, waterline) { @habits.push(Habit.random(site, edit @rng)) }
  }

  buds = buds_of(@crystals, @habits, wet, chill, tick_seconds, edit @rng)
  prove every bud in buds { bud.crystal < (old @sugar).seeded }
  @sugar.grow(buds, waterline)
  @crystals = crystals_in(@sugar.grains)
}

fn buds_of(
  crystals: [Crystal],
  habits: [Habit],
  wet: [Bool],
  chill: F64,
  seconds: F64,
  edit rng: Rng,
) -> List<Bud> {
  claim every bud in result {
    any crystal in crystals { bud.crystal == crystal.id }
  }

  var buds = List<Bud>()
  for crystal in crystals {
    buds.append(growing.buds_for(crystal, habits[crystal.id], wet, chill, seconds, edit rng))
  }

  buds
}

fn Batch.melt(edit self) -> List<Crystal> {
  claim is_melting((old @sugar).grains, @sugar.grains, waterline_at(@depth), result)
  claim every piece in result { has_come_loose(piece, (old @sugar).grains, @sugar.grains) }
  claim @sugar.fallen == (old @sugar).fallen + result.sum(piece => piece.size())
  claim is_worst_drop(@worst_drop, old @worst_drop, result)
  claim (@clock, @age, @depth, @string_heat) == old (@clock, @age, @depth, @string_heat)

  warmth = (@temperature() - @balance()) / 25.0
  (waterline, rounding) = (@waterline(), @rng.float())
  is_hot_through = @string_heat == hot_through
  var sites = List<Site>()
  for crystal in @crystals {
    invariant every site in sites { row_of(site) >= waterline }

    sites.append(
      melting.rim_to_melt(crystal, @habits[crystal.id], waterline, warmth, tick_seconds, rounding)
    )
    if is_hot_through {
      sites.append(melting.roots_to_melt(crystal, waterline, tick_seconds, edit @rng))
    }
  }

  fallen = crystals_in(@sugar.melt(sites))
  @crystals = crystals_in(@sugar.grains)
  for piece in fallen { @worst_drop = max(@worst_drop, piece.size()) }
  fallen
}

pub fn Batch.can_snap(self) -> Bool {
  claim result == (@age > 0 and not @is_dipped() and @sugar.on_string() > 0)

  @age > 0 and not @is_dipped() and not @crystals.is_empty()
}

// Breaks off the biggest crystal. Returns what fell, which is that and whatever only it held on.
pub fn Batch.snap(edit self) -> List<Crystal> {
  claim result.is_empty() == not (old self).can_snap()
  claim if result.is_empty() { identical(self, old self) }

  // It takes the biggest crystal, or the oldest of several, and that counts as dropped.
  claim if not result.is_empty() {
    any crystal in old @crystals {
      is_first_to_snap(crystal, old @crystals)
        and is_snapped_off(crystal, (old @sugar).grains, @sugar.grains)
        and @worst_drop == max(old @worst_drop, crystal.size())
    }
  }

  // All that leaves the string is reported, and goes to the bottom.
  claim @sugar.fallen == (old @sugar).fallen + result.sum(piece => piece.size())
  claim @sugar.dissolved == (old @sugar).dissolved

  // It takes no time, and doesn't change the luck to come.
  claim (@clock, @age, @depth, @string_heat) == old (@clock, @age, @depth, @string_heat)
  claim identical(@rng, old @rng)

  if not @can_snap() { return [] }
  biggest = @crystals.min_by(crystal => (-crystal.size(), crystal.id)) else panic("a bare string")

  // Nothing that falls with it can be bigger.
  @worst_drop = max(@worst_drop, biggest.size())
  fallen = crystals_in(@sugar.break_off(biggest.sites))
  @crystals = crystals_in(@sugar.grains)
  fallen
}
