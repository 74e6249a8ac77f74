import ./grid { site_at }
import ./sugar { Sugar }

// One crystal that sticks out three sites from the string's right side.
fn spur() -> Sugar {
  var sugar = Sugar()
  expect sugar.seed(site_at(33, 40), 0)
  for column in 34..=35 {
    sugar.grow([Bud { site: site_at(column, 40), crystal: 0 }], 0)
  }

  sugar
}

// The sites that are suggested for seeds in a minute.
fn seeds_at(chill: F64) -> List<Site> {
  sugar = spur()
  wet = sugar.wet_sites(39)
  var rng = random.new(1), sites = List<Site>()
  for _ in 0..1200 {
    if seed_site(sugar.grains, wet, chill, 0.05, edit rng) is some(site) { sites.push(site) }
  }

  sites
}

test "cool syrup seeds a few crystals on the string, and cold syrup showers the crystals too" {
  (cool, cold) = (seeds_at(0.5), seeds_at(1.5))
  expect 60 < cool.size < 120 and cool.all(is_beside_string)
  expect 1000 < cold.size < 1150 and not cold.all(is_beside_string)
}

// A crystal's size after this many seconds alone in syrup that has room all round it.
fn size_after(seed: Site, chill: F64, seconds: Int) -> Int {
  var rng = random.new(1), wet = List.filled(site_count, true)
  var crystal = Crystal { id: 0, sites: [seed] }
  habit = Habit.random(seed, edit rng)
  wet[seed] = false
  for _ in 0..20 * seconds {
    for bud in buds_for(crystal, habit, wet, chill, 0.05, edit rng) {
      crystal.sites.push(bud.site)
      wet[bud.site] = false
    }
  }

  crystal.size()
}

test "the colder the syrup, the faster a crystal grows" {
  sizes = [0.0, 0.3, 1.5].map(chill => size_after(site_at(33, 40), chill, 8))
  expect sizes[0] == 1 and sizes[1] > 20 and sizes[2] > 2 * sizes[1]
}

test "frost that was seeded on another crystal stays tiny" {
  expect 10 < size_after(site_at(40, 40), 1.9, 30) < 20
}
