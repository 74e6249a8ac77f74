test "an order is filled only if every wish is met" {
  expect Order.boulders.is_filled_by(Texture { large: 5, tiny: 3 })
  expect not Order.boulders.is_filled_by(Texture { large: 4, tiny: 3 })
  expect not Order.boulders.is_filled_by(Texture { large: 5, tiny: 4 })
  expect Order.solitaire.is_filled_by(Texture { biggest: 500 })
  expect not Order.solitaire.is_filled_by(Texture { grains: 900, biggest: 499 })
  expect Order.teardrop.is_filled_by(Texture { grains: 1200, low_grains: 960 })
  expect not Order.teardrop.is_filled_by(Texture { grains: 1200, low_grains: 959 })
}

fn stars(grains: Int, seconds: Int, worst_drop: Int) -> Stars {
  Order.first_taste.stars_for(Texture { grains }, seconds, worst_drop)
}

test stars {
  1000, 25, 19 => 3
  1000, 26, 19 => 2
  1000, 25, 20 => 2
  1000, 26, 20 => 1
  999, 1, 0    => 0
}
