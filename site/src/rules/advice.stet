// What the page tells the player about this moment.
import ./batch { Batch }
import ./heat { Zone }

pub fn advice_on(batch: Batch) -> Str {
  if batch.is_slipping() { return "Lift! A hot string drops its crystals." }
  advice_in(batch.zone(), batch.is_dipped())
}

table advice_in(zone: Zone, is_dipped: Bool) -> Str {
  :cool | false => "Dip now to grow crystals."
  :cool | true  => "Growing, layer by layer."
  :cold | false => "A dip now grows fast, and adds frost."
  :cold | true  => "Growing fast, but frost is crowding in."
  :warm | false => "Wait, or dip briefly to melt tiny ones."
  :warm | true  => "Melting, the tiniest first."
}
