// A finished stick of candy, as it's kept on the shelf.
import json { Json }
import ./batch { Batch, ticks_a_second }
import ./customer { DayNumber, flavor_on }
import ./day { Sale }
import ./gem { Gem }
import ./order { Flavor, Order, Stars }
import ./texture { texture_of }

// What a stick was sold as at the market, and what it fetched.
pub data Receipt { order: Order, day: DayNumber, coins: Int }

pub data Stick {
  // The order from the book that it filled, if any.
  order: Order?,
  flavor: Flavor,
  stars: Stars,
  seconds: Int,
  worst_drop: Int,
  gems: List<Gem>,
  made_at: Moment,
  receipt: Receipt? = none,
}

Stick is Json

// A stick that doesn't fill the order that it was made for can still be kept, but earns no stars.
pub fn Stick.of(batch: Batch, order: Order?, flavor: Flavor, made_at: Moment) -> Stick {
  claim (result.order is not none) == (result.stars > 0)
  claim if result.order is some(filled) {
    order == filled and filled.is_filled_by(texture_of(batch.crystals))
  }

  // An order that's been filled is never refused, and gets the stars that this string earned.
  claim if order is some(wanted) {
    result.stars == wanted.stars_for(texture_of(batch.crystals), batch.seconds(), batch.worst_drop)
  }

  claim result.seconds == batch.age / ticks_a_second and result.worst_drop == batch.worst_drop
  claim result.flavor == flavor and result.made_at == made_at and result.receipt is none

  // The shelf shows all the sugar that was on the string, crystal by crystal.
  claim result.gems.map(gem => gem.size) == batch.crystals.map(crystal => crystal.size())
  claim result.gems.sum(gem => gem.size) == batch.sugar.on_string()

  (seconds, worst_drop) = (batch.seconds(), batch.worst_drop)
  stars = order?.stars_for(texture_of(batch.crystals), seconds, worst_drop) else 0
  gems = batch.gems().map(gem => gem.rounded())
  Stick {
    order: if stars > 0 { order } else { none },
    flavor,
    stars,
    seconds,
    worst_drop,
    gems,
    made_at,
  }
}

pub fn Stick.sold(batch: Batch, day: DayNumber, sale: Sale, made_at: Moment) -> Stick {
  claim result.receipt == Receipt { order: sale.customer.order, day, coins: sale.coins }
  claim result.gems.map(gem => gem.size) == batch.crystals.map(crystal => crystal.size())

  // A sale never earns stars, or counts as an order from the book.
  claim result.stars == 0 and result.order is none

  receipt = Receipt { order: sale.customer.order, day, coins: sale.coins }
  Stick { ..Stick.of(batch, none, flavor_on(day), made_at), receipt }
}

pub fn Stick.title(self) -> Text {
  if @receipt is some(receipt) { return receipt.order.title }
  if @order is some(order) { order.title } else { "{@flavor.label} special" }
}

pub fn Stick.grains(self) -> Int { @gems.sum(gem => gem.size) }
pub fn Stick.biggest(self) -> Int { @gems.map(gem => gem.size).max() else 0 }
