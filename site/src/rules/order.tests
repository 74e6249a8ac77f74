test "an order is filled only if every wish is met" {
  expect Order.boulders.is_filled_by(Texture { large: 5, tiny: 3 })
  expect not Order.boulders.is_filled_by(Texture { large: 4, tiny: 3 })
  expect not Order.boulders.is_filled_by(Texture { large: 5, tiny: 4 })
  expect Order.solitaire.is_filled_by(Texture { biggest: 500 })
  expect not Order.solitaire.is_filled_by(Texture { grains: 900, biggest: 499 })
  expect Order.teardrop.is_filled_by(Texture { grains: 1200, low_grains: 960 })
  expect not Order.teardrop.is_filled_by(Texture { grains: 1200, low_grains: 959 })
}

// A texture that only just fills the order.
table barely_filling(order: Order) -> Texture {
  :first_taste => Texture { grains: 1000 }
  :hoarfrost   => Texture { tiny: 90 }
  :pebbles     => Texture { grains: 700, tiny: 3 }
  :boulders    => Texture { large: 5, tiny: 3 }
  :teardrop    => Texture { grains: 1200, low_grains: 960 }
  :sugared     => Texture { large: 5, tiny: 80 }
  :solitaire   => Texture { biggest: 500, tiny: 3 }
  :chandelier  => Texture { grains: 3000, large: 6, tiny: 2 }
}

// For each of the order's wishes, a texture that misses just that one, and by as little as it can.
table near_misses(order: Order) -> List<Texture> {
  :first_taste => [Texture { grains: 999 }]
  :hoarfrost   => [Texture { tiny: 89 }, Texture { tiny: 90, large: 1 }]
  :pebbles     => [Texture { grains: 699, tiny: 3 }, Texture { grains: 700, tiny: 4 }]
  :boulders    => [Texture { large: 4, tiny: 3 }, Texture { large: 5, tiny: 4 }]
  :teardrop    => [Texture { grains: 1199, low_grains: 960 }, Texture { grains: 1200, low_grains: 959 }]
  :sugared     => [Texture { large: 4, tiny: 80 }, Texture { large: 5, tiny: 79 }]
  :solitaire   => [Texture { biggest: 499, tiny: 3 }, Texture { biggest: 500, tiny: 4 }]
  :chandelier  => [
    Texture { grains: 2999, large: 6, tiny: 2 },
    Texture { grains: 3000, large: 5, tiny: 2 },
    Texture { grains: 3000, large: 6, tiny: 3 },
  ]
}

test "every wish of every order is met at its limit, and missed just past it" {
  order = each(Order.all)
  expect order.is_filled_by(barely_filling(order))
  expect near_misses(order).size == wishes_of(order).size
  for texture in near_misses(order) { expect not order.is_filled_by(texture) }
}

test "every order's star for speed is earned at its time, and lost a second later" {
  order = each(Order.all)
  seconds = [25, 30, 35, 55, 55, 65, 80, 105][Int(order)]
  expect order.stars_for(barely_filling(order), seconds, 0) == 3
  expect order.stars_for(barely_filling(order), seconds + 1, 0) == 2
}

fn stars(grains: Int, seconds: Int, worst_drop: Int) -> Stars {
  Order.first_taste.stars_for(Texture { grains }, seconds, worst_drop)
}

test stars {
  1000, 25, 19 => 3
  1000, 26, 19 => 2
  1000, 25, 20 => 2
  1000, 26, 20 => 1
  999, 1, 0    => 0
}
