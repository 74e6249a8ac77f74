// Sorts grains into the crystals that they belong to.
import ./grid { Site }
import ./sugar { CrystalId, Grains, grain_count }

pub data Crystal { id: CrystalId, sites: List<Site> } where not sites.is_empty()

pub fn Crystal.size(self) -> Int { @sites.size }

pub spec fn has_grain(crystals: [Crystal], site: Site, id: CrystalId) -> Bool {
  any crystal in crystals { crystal.id == id and crystal.sites.has(site) }
}

// Whether the crystals are just these grains. None is made up, left out or counted twice, and no
// crystal is listed in two parts.
pub spec fn is_census(crystals: [Crystal], grains: Grains) -> Bool {
  (every crystal in crystals {
    every site in crystal.sites { grains[site] == crystal.id }
  })
    and (every site: Site {
      if grains[site] is some(id) { has_grain(crystals, site, id) }
    })
    and crystals.sum(crystal => crystal.size()) == grain_count(grains)
    and every later in 0..crystals.size {
      every earlier in 0..later { crystals[earlier].id < crystals[later].id }
    }
}

// The crystals that have any of these grains, oldest first.
pub fn crystals_in(grains: Grains) -> List<Crystal> {
  claim is_census(result, grains)

  var sites_by_id = Map<CrystalId, List<Site>>()
  for site, grain in grains {
    invariant every id, sites in sites_by_id {
      every listed in sites { grains[listed] == id }
    }

    invariant every done: Site {
      if done < site and grains[done] is some(id) {
        sites_by_id.get(id) is some(sites) and sites.has(done)
      }
    }

    invariant sites_by_id.values().sum(sites => sites.size)
      == grains[..site].count(it => it is not none)

    if grain is some(id) { sites_by_id.get_or_insert(id, []).push(site) }
  }

  var crystals = sites_by_id.map((id, sites) => Crystal { id, sites })
  crystals.sort_by(crystal => crystal.id)
  crystals
}
