// What a tick or a snap may do to the grains on the string. `Batch.tick` and `Batch.snap` are
// proved against these, and none of them is compiled.
import ./crystal { Crystal, has_grain }
import ./grid { Site, is_string, row_of, touches }
import ./sugar { Bud, CrystalId, Grains, can_seed, is_held, is_on_exposed_face, without }

// Every grain stays. A new one is on an exposed face of its own crystal, or else it's the seed of
// the next crystal.
pub spec fn is_growth(before: Grains, after: Grains, waterline: Int, next: CrystalId) -> Bool {
  every site: Site {
    after[site] == before[site]
      or (before[site] is none
        and after[site] is some(crystal)
        and if crystal == next {
          can_seed(before, waterline, site)
        } else {
          is_on_exposed_face(before, waterline, Bud { site, crystal })
        })
  }
}

// No grain is added or changed, and none melts above the surface, though one may fall from there.
pub spec fn is_melting(before: Grains, after: Grains, waterline: Int, fallen: [Crystal]) -> Bool {
  every site: Site {
    after[site] == before[site]
      or (after[site] is none
        and before[site] is some(id)
        and (row_of(site) >= waterline or has_grain(fallen, site, id)))
  }
}

// The piece was on the string, and now touches neither that nor anything that still hangs from it.
pub spec fn has_come_loose(piece: Crystal, before: Grains, after: Grains) -> Bool {
  every site in piece.sites {
    before[site] == piece.id and after[site] is none and every beside: Site {
      if touches(site, beside) { not is_string(beside) and after[beside] is none }
    }
  }
}

// No crystal is bigger than this one, and none that's as big is older.
pub spec fn is_first_to_snap(crystal: Crystal, crystals: [Crystal]) -> Bool {
  every other in crystals {
    other.size() < crystal.size() or (other.size() == crystal.size() and other.id >= crystal.id)
  }
}

// None of the crystal is left. Each other grain stays if the string still holds it without that
// crystal, and is gone if it doesn't.
pub spec fn is_snapped_off(crystal: Crystal, before: Grains, after: Grains) -> Bool {
  every site: Site {
    after[site]
      == if before[site] != crystal.id and is_held(without(before, crystal.sites), site) {
        before[site]
      } else {
        none
      }
  }
}
