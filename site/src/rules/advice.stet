// What the page tells the player about this moment.
import ./batch { Batch }
import ./heat { Zone }

pub fn advice_on(batch: Batch) -> Str {
  if batch.is_slipping() { return "Lift! A hot string drops its crystals." }
  advice_in(batch.zone(), batch.is_dipped())
}

table advice_in(zone: Zone, is_dipped: Bool) -> Str {
  :cool | false => "Dip now to grow crystals."
  :cool | true  => "Growing, layer by layer."
  :cold | false => "A dip now grows fast, and adds frost."
  :cold | true  => "Growing fast, but frost is crowding in."
  :warm | false => "Wait, or dip briefly to melt tiny ones."
  :warm | true  => "Melting, the tiniest first."
}

test "the advice follows the syrup, and whether the string is in it" {
  is_held_down = each(false, true)
  var batch = Batch(1), heard = List<Text>()
  for _ in 0..20 { _ = batch.tick(is_held_down) }  // The stove starts at the end of a warm spell.
  for _ in 0..200 {
    _ = batch.tick(is_held_down)
    if not heard.has(advice_on(batch)) { heard.push(advice_on(batch)) }
  }

  expect heard.join(" ")
    == if is_held_down {
      "Growing, layer by layer. Growing fast, but frost is crowding in. Melting, the tiniest first. Lift! A hot string drops its crystals."
    } else {
      "Dip now to grow crystals. A dip now grows fast, and adds frost. Wait, or dip briefly to melt tiny ones."
    }
}
