// Suggests where cool syrup should put its sugar. Sugar has the last word on each suggestion.
// `chill` is 0 at the balance, and 1 where the syrup turns cold.
import random { Rng }
import ./crystal { Crystal }
import ./grid { Site, is_beside_string, is_string, neighbors, site_count }
import ./habit { Habit }
import ./sugar { Bud, Grains }

// How many layers an open face gains in a second, at a chill of 1.
const layers_a_second = 0.8

// A crystal that was seeded on another is only frost, and stops growing at this size. If it grew
// large, a brief warm dip could drop it by melting the small one that it stands on.
const frost_size = 15

// A crystal that's hemmed in stops growing, and doesn't squeeze out through a gap. So it's only
// given sites within the layers that a crystal of its size could fill.
fn outermost_layer(size: Int) -> F64 { 0.92 * F64(size).sqrt() + 1.2 }

// A crystal gains grains in proportion to its exposed faces, so a crowded one grows slowly.
pub fn buds_for(
  crystal: Crystal,
  habit: Habit,
  wet: [Bool],
  chill: F64,
  seconds: F64,
  edit rng: Rng,
) -> List<Bud> {
  claim every bud in result { bud.crystal == crystal.id }

  if not is_beside_string(habit.seed) and crystal.size() >= frost_size { return [] }

  limit = outermost_layer(crystal.size())
  var room = List<Site>()
  for site in crystal.sites {
    for beside in neighbors(site) {
      if wet[beside] and not room.has(beside) and habit.layer_of(beside) <= limit {
        room.push(beside)
      }
    }
  }

  gain = layers_a_second * chill.sqrt() * seconds * F64(room.size)
  room.sort_by(site => habit.layer_of(site))
  room.truncate((gain + rng.float()).to_int_clamped(0, room.size))
  room.map(site => Bud { site, crystal: crystal.id })
}

// Cool syrup scatters a few seeds along the bare string. Cold syrup showers them on the crystals
// too.
pub fn seed_site(grains: Grains, wet: [Bool], chill: F64, seconds: F64, edit rng: Rng) -> Site? {
  is_cold = chill >= 1.0
  seeds_a_second = if is_cold { min(6.0 + 30.0 * (chill - 1.0), 18.0) } else { 3.0 * chill }
  if not rng.chance(seeds_a_second * seconds) { return none }

  var faces = List<Site>()
  for site in 0..site_count {
    if not wet[site] { continue }
    if neighbors(site)
        .any(beside => is_string(beside) or (is_cold and grains[beside] is not none)) {
      faces.push(site)
    }
  }

  rng.choice(faces)
}
