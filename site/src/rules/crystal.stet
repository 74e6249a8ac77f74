// Sorts grains into the crystals that they belong to.
import ./grid { Site }
import ./sugar { CrystalId, Grains }

pub data Crystal { id: CrystalId, sites: List<Site> } where not sites.is_empty()

pub fn Crystal.size(self) -> Int { @sites.size }

// The crystals that have any of these grains, oldest first.
pub fn crystals_in(grains: Grains) -> List<Crystal> {
  var sites_by_id = Map<CrystalId, List<Site>>()
  for site, grain in grains {
    if grain is some(id) { sites_by_id.get_or_insert(id, []).push(site) }
  }

  var crystals = List<Crystal>()
  for id, sites in take sites_by_id { crystals.push(Crystal { id, sites }) }
  crystals.sort_by(crystal => crystal.id)
  crystals
}
