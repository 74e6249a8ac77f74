// What the page tells the player about this moment.
import ./batch { Batch }
import ./heat { Zone }

// `is_filled` is whether the string fills an order from the book.
pub fn advice_on(batch: Batch, is_filled: Bool = false) -> Str {
  if batch.should_lift() { return "Lift! A hot string drops its crystals." }
  if is_filled and not batch.is_dipped() { return "The order is filled. Serve it!" }
  advice_in(batch.zone(), batch.is_dipped())
}

table advice_in(zone: Zone, is_dipped: Bool) -> Str {
  :cool | false => "Dip now to grow crystals."
  :cool | true  => "Growing, layer by layer."
  :cold | false => "A dip now grows fast, and adds frost."
  :cold | true  => "Growing fast, but frost is crowding in."
  :warm | false => "Wait, or dip briefly to melt tiny ones."
  :warm | true  => "Melting, the tiniest first."
}

test "the advice follows the syrup, and whether the string is in it" {
  is_held_down = each(false, true)
  var batch = Batch(1), heard = List<Text>()
  for _ in 0..20 { _ = batch.tick(is_held_down) }  // The stove starts at the end of a warm spell.
  for _ in 0..200 {
    _ = batch.tick(is_held_down)
    if not heard.has(advice_on(batch)) { heard.push(advice_on(batch)) }
  }

  expect heard.join(" ")
    == if is_held_down {
      "Growing, layer by layer. Growing fast, but frost is crowding in. Melting, the tiniest first. Lift! A hot string drops its crystals."
    } else {
      "Dip now to grow crystals. A dip now grows fast, and adds frost. Wait, or dip briefly to melt tiny ones."
    }
}

test "a filled order is to be served in any syrup, but a string that's still in is still warned" {
  is_held_down = each(false, true)
  var batch = Batch(1)
  for _ in 0..240 {
    _ = batch.tick(is_held_down)
    expect advice_on(batch, is_filled: true)
      == if batch.is_dipped() { advice_on(batch) } else { "The order is filled. Serve it!" }
  }
}
