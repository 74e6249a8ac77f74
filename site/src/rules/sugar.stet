// Where every grain of sugar is. The game's three rules are claims here, and no other module can
// move a grain: the rest of the game only suggests where one should grow, melt or break off.
import ./grid { Site, is_edge, is_string, neighbors, row_of, site_count, touches }
import ./maze { Maze, flood, is_reachable }

pub const total_grains = 6000

// Crystals are numbered in the order that they were seeded.
pub type CrystalId = Int

// For each site, the crystal that has a grain there.
pub type Grains = List<CrystalId?> where it.size == site_count

// A grain that a crystal would like to add.
pub data Bud { site: Site, crystal: CrystalId }

pub type Sugar {
  pub readonly grains: Grains,
  pub readonly dissolved: Int,
  pub readonly fallen: Int,
  pub readonly seeded: Int,
}
  // The sugar in the syrup, on the string and at the bottom always totals the same.
  claim @dissolved + grain_count(@grains) + @fallen == total_grains
  claim @dissolved >= 0 and @fallen >= 0
  // Nothing hangs in midair, or takes the string's own place.
  claim every site: Site {
    @grains[site] is none or (is_held(@grains, site) and not is_string(site))
  }
  claim @seeded >= 0 and every grain in @grains {
    if grain is some(crystal) { 0 <= crystal < @seeded }
  }

pub fn grain_count(grains: Grains) -> Int { grains.count(grain => grain is not none) }

// A grain is held if a chain of grains, face to face, leads to it from the string.
pub spec fn is_held(grains: Grains, site: Site) -> Bool { is_reachable(solids(grains), site) }

fn solids(grains: Grains) -> Maze {
  claim every site: Site {
    result[site]
      == if is_string(site) { :start } else if grains[site] is none { :closed } else { :open }
  }

  List.filled_by(site_count, site => {
    if is_string(site) { :start } else if grains[site] is none { :closed } else { :open }
  })
}

// A site is wet if it's empty and the syrup can flow to it from outside, without going above the
// waterline, which is the first row that's under the surface. So a sealed pocket isn't wet.
pub spec fn is_wet(grains: Grains, waterline: Int, site: Site) -> Bool {
  is_reachable(gaps(grains, waterline), site)
}

fn gaps(grains: Grains, waterline: Int) -> Maze {
  List.filled_by(site_count, site => {
    is_blocked = row_of(site) < waterline or is_string(site) or grains[site] is not none
    if is_blocked { :closed } else if is_edge(site) { :start } else { :open }
  })
}

// Whether the bud lies against a face of its own crystal, and the syrup can get to it.
pub spec fn is_on_exposed_face(grains: Grains, waterline: Int, bud: Bud) -> Bool {
  is_wet(grains, waterline, bud.site)
    and any beside: Site { touches(bud.site, beside) and grains[beside] == bud.crystal }
}

// Whether the site lies against the string or any crystal, and the syrup can get to it.
pub spec fn can_seed(grains: Grains, waterline: Int, site: Site) -> Bool {
  is_wet(grains, waterline, site) and any beside: Site {
    touches(site, beside) and (is_string(beside) or grains[beside] is not none)
  }
}

// A bare string, over a pot that has this many grains at the bottom and the rest in its syrup.
pub fn Sugar.new(fallen: Int = 0) -> Sugar {
  require 0 <= fallen <= total_grains
  claim result.dissolved == total_grains - fallen and result.fallen == fallen and result.seeded == 0

  Sugar {
    grains: List.filled(site_count, none),
    dissolved: total_grains - fallen,
    fallen,
    seeded: 0,
  }
}

pub fn Sugar.on_string(self) -> Int { grain_count(@grains) }

pub fn Sugar.wet_sites(self, waterline: Int) -> List<Bool> {
  claim result.size == site_count
  claim every site: Site { result[site] == is_wet(@grains, waterline, site) }

  flood(gaps(@grains, waterline))
}

// Starts a crystal with one grain, on an exposed face of the string or of another crystal.
pub fn Sugar.seed(edit self, site: Site, waterline: Int) -> Bool {
  claim result == (old @dissolved > 0 and can_seed(old @grains, waterline, site))
  claim if not result { identical(self, old self) }
  claim if result {
    @grains == (old @grains).with_item_at(site, some(old @seeded))
  }

  claim if result { @seeded == old @seeded + 1 and @fallen == old @fallen }

  // A seed never lets the syrup in anywhere new.
  claim every other: Site {
    if is_wet(@grains, waterline, other) { is_wet(old @grains, waterline, other) }
  }

  if @dissolved == 0 or not @wet_sites(waterline)[site] { return false }
  footing = neighbors(site).first_where(beside => is_string(beside) or @grains[beside] is not none)
    else return false
  attach(edit @grains, Bud { site, crystal: @seeded }, footing)
  @dissolved -= 1
  @seeded += 1
  proof maze.walks_survive(gaps(@grains, waterline), gaps(old @grains, waterline))
  true
}

// Adds the buds that are on exposed faces, while the syrup lasts, and ignores the rest.
pub fn Sugar.grow(edit self, buds: [Bud], waterline: Int) {
  // Crystals grow only on exposed faces, and nothing else changes on the string.
  claim every site: Site {
    @grains[site] == (old @grains)[site]
      or (@grains[site] is some(crystal)
        and buds.has(Bud { site, crystal })
        and is_on_exposed_face(old @grains, waterline, Bud { site, crystal }))
  }

  // They do grow there.
  claim every bud in buds {
    if @dissolved > 0 and is_on_exposed_face(old @grains, waterline, bud) {
      @grains[bud.site] is not none
    }
  }

  // Growth never replaces a grain, or happens in the air.
  claim every site: Site {
    if (old @grains)[site] is not none or row_of(site) < waterline {
      @grains[site] == (old @grains)[site]
    }
  }

  claim @fallen == old @fallen and @seeded == old @seeded

  wet = @wet_sites(waterline)
  before = copy @grains
  for bud in buds {
    if @dissolved == 0 or not wet[bud.site] or @grains[bud.site] is not none { continue }
    footing = neighbors(bud.site).first_where(beside => before[beside] == bud.crystal) else continue
    attach(edit @grains, bud, footing)
    @dissolved -= 1
  }
}

// Dissolves the grains at these sites, and drops whatever that cuts off from the string. Returns
// the grains that fell, at the sites that they fell from.
pub fn Sugar.melt(edit self, sites: [Site]) -> Grains {
  spec left = without(old @grains, sites)

  // A grain falls exactly when it has lost its last connection to the string.
  claim every site: Site {
    result[site] == if is_held(left, site) { none } else { left[site] }
  }

  claim every site: Site {
    @grains[site] == if is_held(left, site) { left[site] } else { none }
  }

  // Nothing falls unless something has melted, and a grain that's on the string itself never does.
  claim if sites.is_empty() { @grains == old @grains }
  claim every site: Site {
    every beside: Site {
      if touches(site, beside) and is_string(beside) { result[site] is none }
    }
  }

  // Nothing that fell was touching what stays.
  claim every site: Site {
    every beside: Site {
      if touches(site, beside) and result[site] is not none { @grains[beside] is none }
    }
  }

  // What fell is at the bottom, so by the total, what melted is in the syrup.
  claim @fallen == old @fallen + grain_count(result)
  claim @seeded == old @seeded

  var remaining: Grains = without(@grains, sites)
  @dissolved += grain_count(@grains) - grain_count(remaining)
  loose = remove_loose(edit remaining)
  @grains = remaining
  @fallen += grain_count(loose)
  loose
}

// Breaks off the grains at these sites, and drops them with whatever that cuts off from the string.
// Returns the grains that fell, at the sites that they fell from.
pub fn Sugar.break_off(edit self, sites: [Site]) -> Grains {
  spec left = without(old @grains, sites)

  // Any other grain falls exactly when it has lost its last connection to the string.
  claim every site: Site {
    @grains[site] == if is_held(left, site) { left[site] } else { none }
  }

  claim every site: Site {
    result[site] == if @grains[site] is none { (old @grains)[site] } else { none }
  }

  // It's all at the bottom, and none of it has melted.
  claim @fallen == old @fallen + grain_count(result) and @dissolved == old @dissolved
  claim @seeded == old @seeded

  var remaining: Grains = without(@grains, sites)
  _ = remove_loose(edit remaining)
  var broken = @grains
  for site, grain in remaining {
    if grain is not none { broken[site] = none }
  }

  @grains = remaining
  @fallen += grain_count(broken)
  broken
}

// Melts up to this many grains off the bottom of the pot.
pub fn Sugar.reclaim(edit self, most: Size) {
  claim @fallen == max(old @fallen - most, 0)
  claim @grains == old @grains and @seeded == old @seeded

  amount = min(most, @fallen)
  @fallen -= amount
  @dissolved += amount
}

pub fn without(grains: Grains, sites: [Site]) -> Grains {
  claim every site: Site {
    result[site] == if sites.has(site) { none } else { grains[site] }
  }

  claim grain_count(result) <= grain_count(grains)

  var left = grains
  for site in sites { left[site] = none }
  left
}

// Takes out the grains that the string doesn't hold, and returns them.
fn remove_loose(edit grains: Grains) -> Grains {
  claim every site: Site {
    result[site] == if is_held(old grains, site) { none } else { (old grains)[site] }
  }

  claim every site: Site {
    grains[site] == if is_held(old grains, site) { (old grains)[site] } else { none }
  }

  claim every site: Site {
    if is_held(old grains, site) { is_held(grains, site) }
  }

  claim grain_count(grains) + grain_count(result) == grain_count(old grains)

  held = flood(solids(grains))
  var loose: Grains = List.filled(site_count, none)
  for site in 0..site_count {
    if not held[site] { loose[site] = grains[site].take() }
  }

  proof maze.walks_survive(solids(old grains), solids(grains))
  loose
}

// Puts a grain against the string or against a grain that's held, so that it's held too.
fn attach(edit grains: Grains, bud: Bud, footing: Site) {
  proved require grains[bud.site] is none and not is_string(bud.site) and touches(footing, bud.site)
  proved require is_string(footing) or is_held(grains, footing)
  claim grains == (old grains).with_item_at(bud.site, some(bud.crystal))
  claim grain_count(grains) == grain_count(old grains) + 1
  claim every site: Site {
    if site == bud.site or is_held(old grains, site) { is_held(grains, site) }
  }

  grains[bud.site] = bud.crystal
  proof maze.walks_survive(solids(old grains), solids(grains))
  proof maze.step_on(solids(grains), footing, bud.site)
}
