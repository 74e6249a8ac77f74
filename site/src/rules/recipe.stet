// A candy maker who fills each order by a rule of thumb, with the same one button as the player.
// That grows the sample on each ticket, and shows that every order can be filled.
import ./batch { Batch, travel }
import ./order { Order }
import ./texture { texture_of }

data Recipe {
  // Dip to grow once the syrup is this many degrees below the balance.
  least_chill: F64 = 0.0,
  // How many ticks of each warm spell to spend dipping.
  clearing: Int = 0,
  // Give up the warm dips once there are this many large crystals.
  enough_large: Int = 99,
  depth: Int = travel,
}

table recipe_for(order: Order) -> Recipe {
  :first_taste                         => Recipe {}
  :hoarfrost                           => Recipe { least_chill: 20.0 }
  :pebbles or :boulders or :chandelier => Recipe { clearing: 25 }
  :teardrop                            => Recipe { depth: 72 }
  :sugared                             => Recipe { clearing: 20, enough_large: 5 }
  :solitaire                           => Recipe { clearing: 32 }
}

pub type Cook { order: Order, pub readonly batch: Batch, cleared: Int = 0 }

pub fn Cook.new(order: Order) -> Cook { Cook { order, batch: Batch(1) } }

pub fn Cook.is_done(self) -> Bool {
  not @batch.is_dipped() and @order.is_filled_by(texture_of(@batch.crystals))
}

// Works for one tick, unless the order is done.
pub fn Cook.work(edit self) {
  if @is_done() { return }
  recipe = recipe_for(@order)
  texture = texture_of(@batch.crystals)
  chill = @batch.balance() - @batch.temperature()
  if chill > 0.0 { @cleared = 0 }
  grows = chill >= recipe.least_chill and @batch.depth < recipe.depth
  clears = chill < -10.0 and @cleared < recipe.clearing and texture.large < recipe.enough_large
  if clears { @cleared += 1 }
  _ = @batch.tick((grows or clears) and not @order.is_filled_by(texture))
}
