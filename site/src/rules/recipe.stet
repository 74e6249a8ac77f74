// A candy maker who fills each order by a rule of thumb, with the same one button as the player.
// That makes the sample on each ticket, and shows that every order can be filled.
import ./batch { Batch, ticks_a_second, travel }
import ./order { Order }
import ./texture { texture_of }

data Recipe {
  // Dip to grow once the syrup is this many degrees below the balance.
  least_chill: F64 = 0.0,
  // How many ticks of each warm spell to spend dipping.
  clearing: Int = 0,
  // Give up the warm dips once there are this many large crystals.
  enough_large: Int = 99,
  depth: Int = travel,
}

table recipe_for(order: Order) -> Recipe {
  :first_taste                         => Recipe {}
  :hoarfrost                           => Recipe { least_chill: 20.0 }
  :pebbles or :boulders or :chandelier => Recipe { clearing: 25 }
  :teardrop                            => Recipe { depth: 72 }
  :sugared                             => Recipe { clearing: 20, enough_large: 5 }
  :solitaire                           => Recipe { clearing: 32 }
}

// Works until the order is filled and the string is out of the pot, or gives up after four minutes.
pub fn cook(order: Order, seed: Int) -> Batch {
  recipe = recipe_for(order)
  var batch = Batch(seed), cleared = 0
  for _ in 0..240 * ticks_a_second {
    texture = texture_of(batch.crystals)
    is_filled = order.is_filled_by(texture)
    if is_filled and not batch.is_dipped() { break }

    chill = batch.balance() - batch.temperature()
    if chill > 0.0 { cleared = 0 }
    grows = chill >= recipe.least_chill and batch.depth < recipe.depth
    clears = chill < -10.0 and cleared < recipe.clearing and texture.large < recipe.enough_large
    if clears { cleared += 1 }
    _ = batch.tick(not is_filled and (grows or clears))
  }

  batch
}
