// A player who shows that three stars, or a sale at the market, don't depend on the luck of the
// string, or of the moment when it's hung. They go by what the page shows, and move their finger
// five times a second at most.
import ./batch { Batch, ticks_a_second }
import ./customer { Customer, Portion }
import ./order { Order, Stars, Wish, wishes_of }
import ./texture { Texture, texture_of }

const reaction_ticks = 4

data Plan {
  // Dip to grow once the syrup is this many degrees below the balance.
  least_chill: F64 = 0.0,
  // Dip to clear once it's this many degrees above, and for this many ticks.
  least_warmth: F64 = 4.0,
  clearing: Int = 0,
  // Give up the warm dips once there are this many large crystals.
  enough_large: Int = 99,
  // Let go at this depth.
  depth: Int? = none,
}

// The first plan nearly always works. The others are for the strings that it doesn't suit.
fn plans_for(order: Order) -> List<Plan> {
  match order {
    :first_taste => [Plan {}]
    :hoarfrost => [24.0, 20.0, 22.0, 26.0, 28.0].map(least_chill => Plan { least_chill })
    :teardrop => [Plan { depth: 72 }]
    :sugared => clearing_plans().map(plan => Plan { ..plan, enough_large: 5 })
    :pebbles | :boulders | :solitaire | :chandelier => clearing_plans()
  }
}

fn clearing_plans() -> List<Plan> {
  [20, 16, 24, 28].flat_map(clearing => [4.0, 9.0, 14.0].map(least_warmth => Plan {
    clearing,
    least_warmth,
  }))
}

fn chill_of(batch: Batch) -> F64 { batch.balance() - batch.temperature() }

fn has_enough(wishes: [Wish], texture: Texture) -> Bool {
  wishes.all(wish => wish is :at_most(_, _) or wish.is_met(texture))
}

fn wait_for_cool_spell(plan: Plan, edit batch: Batch) {
  while batch.zone() != :warm { _ = batch.tick(false) }
  while chill_of(batch) < plan.least_chill { _ = batch.tick(false) }
}

// Whether to hold the button until the next look. `cleared` counts this warm spell's ticks of that.
fn should_dip(plan: Plan, wishes: [Wish], batch: Batch, edit cleared: Int) -> Bool {
  (texture, chill) = (texture_of(batch.crystals), chill_of(batch))
  if chill > 0.0 { cleared = 0 }
  grows = chill >= plan.least_chill and (plan.depth.map(depth => batch.depth < depth) else true)
  needs_clearing = plan.clearing > 0
    and texture.large < plan.enough_large
    and (cleared < plan.clearing or has_enough(wishes, texture))
  clears = needs_clearing and chill < -plan.least_warmth and batch.string_heat_share() < 0.75
  if clears { cleared += reaction_ticks }
  grows or clears
}

// Plays until the order is filled and the string is out, and returns no stars if time runs out.
fn stars_by(plan: Plan, order: Order, take batch: Batch) -> Stars {
  // This costs nothing, since the time runs from the first dip.
  wait_for_cool_spell(plan, edit batch)

  var cleared = 0
  while batch.seconds() <= order.par {
    texture = texture_of(batch.crystals)
    is_filled = order.is_filled_by(texture)
    if is_filled and not batch.is_dipped() {
      return order.stars_for(texture, batch.seconds(), batch.worst_drop)
    }

    dips = should_dip(plan, wishes_of(order), batch, edit cleared)
    for _ in 0..reaction_ticks { _ = batch.tick(dips and not is_filled) }
  }

  0
}

// A customer's time runs from when they step up, so here the wait for a cool spell counts.
fn is_served_by(plan: Plan, customer: Customer, take batch: Batch) -> Bool {
  leaves_at = batch.clock + customer.patience() * ticks_a_second
  wait_for_cool_spell(plan, edit batch)

  var cleared = 0
  while batch.clock < leaves_at {
    is_ready = customer.would_buy(texture_of(batch.crystals))
    if is_ready and not batch.is_dipped() { return true }

    dips = should_dip(plan, customer.wishes(), batch, edit cleared)
    for _ in 0..reaction_ticks { _ = batch.tick(dips and not is_ready) }
  }

  false
}

// The page draws each string from a million, and its stove may have been on for a week.
type Seed = Int where 0 <= it < 1_000_000
type StoveClock = Int where 0 <= it <= 7 * 24 * 3600 * 20

fn can_earn_three_stars(order: Order, seed: Seed, clock: StoveClock) -> Bool {
  plans_for(order).any(plan => stars_by(plan, order, Batch(seed, clock: clock)) == 3)
}

// A swing is 240 ticks, so these start at six points of it, and at as many points of the drift.
test "every order can earn three stars, wherever the stove is in its swing" {
  set_time_limit(3m)
  (order, sixth) = (each(Order.all), each(0..6))
  expect can_earn_three_stars(order, 166_661 * sixth + Int(order), 760 * sixth)
}

test "any order can earn three stars, on any string and at any time" (
  order: Order,
  seed: Seed,
  clock: StoveClock,
) {
  set_time_limit(3m)
  expect can_earn_three_stars(order, seed, clock)
}

test "hoarfrost can earn three stars on strings where most plans grow a large crystal" {
  (seed, clock) = each((164106, 3395163), (507225, 3283092))
  expect can_earn_three_stars(:hoarfrost, seed, clock)
}

fn can_serve(customer: Customer, seed: Seed, clock: StoveClock) -> Bool {
  plans_for(customer.order).any(plan => is_served_by(plan, customer, Batch(seed, clock: clock)))
}

test "every customer can be served within their wait, wherever the stove is in its swing" {
  set_time_limit(3m)
  (order, portion, third) = (each(Order.all), each(Portion.all), each(0..3))
  expect can_serve(
    Customer { order, portion },
    333_331 * third + Int(order),
    760 * (2 * third + Int(portion)),
  )
}

test "any customer can be served within their wait, on any string and at any time" (
  customer: Customer,
  seed: Seed,
  clock: StoveClock,
) {
  set_time_limit(3m)
  expect can_serve(customer, seed, clock)
}
