// Suggests which grains warm syrup should take back. `warmth` is 0 at the balance, and about 1 at
// the top of a swing. Warm syrup seeps along every seam, so a buried crystal melts too.
import random { Rng }
import ./crystal { Crystal }
import ./grid { Site, is_beside_string, row_of }
import ./habit { Habit }

// Once the string is hot through, each grain against it has this chance a second of melting.
const root_melt_rate = 4.0

// Every crystal loses a fixed amount and a share of its rim. That's soon all of a tiny one, and
// hardly shows on a large one.
fn grains_lost_a_second(size: Int) -> F64 { 21.0 + 0.7 * F64(size).sqrt() }

// The outermost grains go first. `rounding` is from 0 to 1, and is the same for every crystal at
// one moment, so that luck never lets a crystal outlast a bigger one.
pub fn rim_to_melt(
  crystal: Crystal,
  habit: Habit,
  waterline: Int,
  warmth: F64,
  seconds: F64,
  rounding: F64,
) -> List<Site> {
  claim every site in result { row_of(site) >= waterline }

  var dipped = crystal.sites.filter(site => row_of(site) >= waterline)
  loss = grains_lost_a_second(crystal.size()) * warmth.sqrt() * seconds
  dipped.sort_by(site => -habit.layer_of(site))
  dipped.truncate((loss + rounding).to_int_clamped(0, dipped.size))
  dipped
}

// A string that's hot through melts the grains that cling to it.
pub fn roots_to_melt(crystal: Crystal, waterline: Int, seconds: F64, edit rng: Rng) -> List<Site> {
  claim every site in result { row_of(site) >= waterline }

  var roots = List<Site>()
  for site in crystal.sites {
    is_root = row_of(site) >= waterline and is_beside_string(site)
    if is_root and rng.chance(root_melt_rate * seconds) { roots.push(site) }
  }

  roots
}
