import ./batch { ticks_a_second }

test "every order can be filled for three stars, with nothing but the button" {
  set_time_limit(2m)
  order = each(Order.all)
  var cook = Cook(order)
  for _ in 0..120 * ticks_a_second { cook.work() }
  expect cook.is_done()
  batch = cook.batch
  expect order.stars_for(texture_of(batch.crystals), batch.seconds(), batch.worst_drop) == 3
}

test "holding the button down for good never grows boulders" {
  set_time_limit(2m)
  var batch = Batch(each(1, 2))
  for _ in 0..60 * ticks_a_second {
    _ = batch.tick(true)
    expect not Order.boulders.is_filled_by(texture_of(batch.crystals))
  }
}

// The recipe holds the string at half depth by pressing on every other tick, which nobody could.
test "a teardrop can be made in time with short presses at a human pace" {
  set_time_limit(2m)
  press_ticks = each(7, 8)
  var batch = Batch(1)
  while batch.seconds() < Order.teardrop.par
      and not Order.teardrop.is_filled_by(texture_of(batch.crystals)) {
    _ = batch.tick(batch.zone() != :warm and batch.clock % (2 * press_ticks) < press_ticks)
  }

  expect Order.teardrop.is_filled_by(texture_of(batch.crystals))
}
