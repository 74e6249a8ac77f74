// Who comes to the market, what they want and what they pay.
import random
import ./order { Flavor, Order, Wish, wishes_of }
import ./texture { Texture, dropped_only_tiny, tiny_below }

pub const last_day = 9999
pub type DayNumber = Int where 1 <= it <= last_day

pub type Line = first | second | third

// The number that a line goes by on the page, which is also its key.
pub fn Line.number(self) -> Int { Int(self) + 1 }

table orders_in(line: Line) -> List<Order> {
  :first  => [:first_taste, :hoarfrost]
  :second => [:pebbles, :teardrop, :boulders]
  :third  => [:sugared, :solitaire, :chandelier]
}

table full_price_of(order: Order) -> Int {
  :first_taste => 15
  :hoarfrost   => 25
  :pebbles     => 60
  :teardrop    => 80
  :boulders    => 100
  :sugared     => 120
  :solitaire   => 150
  :chandelier  => 200
}

pub table Portion | label: Str | percent: Int {
  small           | "Small"    | 60
  medium          | "Medium"   | 80
  full            | "Full"     | 100
}

fn Portion.of(self, full_amount: Int) -> Int { (full_amount * @percent).ceil_div(100) }

// `looks` picks their face, and has no effect on the game.
pub data Customer { order: Order, portion: Portion, looks: u16 = 0 }

// A day's flavor has the first of its number's streams, and each customer has another. So who comes
// next never depends on how the day has gone.
pub fn flavor_on(day: DayNumber) -> Flavor {
  var rng = random.stream(day, 0)
  Flavor.all[rng.below(Flavor.all.size)]
}

// The first customer in a line is at place 0.
pub fn customer_at(day: DayNumber, line: Line, place: Int) -> Customer {
  var rng = random.stream(day, place * Line.all.size + line.number())
  orders = orders_in(line)
  Customer {
    order: orders[rng.below(orders.size)],
    portion: Portion.all[rng.below(Portion.all.size)],
    looks: u16.wrap(rng.next()),
  }
}

pub fn Customer.price(self) -> Int { @portion.of(full_price_of(@order)) }

// How many seconds they wait.
pub fn Customer.patience(self) -> Int { @order.par + 30 }

pub fn Customer.wishes(self) -> List<Wish> {
  wishes_of(@order).map(wish => match wish {
    :at_least(:percent_low, _) | :at_most(_, _) => wish
    :at_least(measure, least) => :at_least(measure, @portion.of(least))
  })
}

// What each customer asks for. Like the book's, this is written apart from the wishes. Each list
// has the small, the medium and the full count.
pub spec fn is_wanted_by(customer: Customer, texture: Texture) -> Bool {
  size = Int(customer.portion)
  match customer.order {
    :first_taste => texture.grains >= [600, 800, 1000][size]
    :hoarfrost => texture.tiny >= [54, 72, 90][size] and texture.large <= 0
    :pebbles => texture.grains >= [420, 560, 700][size] and texture.tiny <= 3
    :boulders => texture.large >= [3, 4, 5][size] and texture.tiny <= 3
    :teardrop =>
      texture.grains >= [720, 960, 1200][size] and 5 * texture.low_grains >= 4 * texture.grains
    :sugared => texture.large >= [3, 4, 5][size] and texture.tiny >= [48, 64, 80][size]
    :solitaire => texture.biggest >= [300, 400, 500][size] and texture.tiny <= 3
    :chandelier => texture.grains >= [1800, 2400, 3000][size]
      and texture.large >= [4, 5, 6][size]
      and texture.tiny <= 2
  }
}

pub fn Customer.would_buy(self, texture: Texture) -> Bool {
  claim result == is_wanted_by(self, texture)

  // Nobody buys a bare string.
  claim if texture == Texture {} { not result }

  @wishes().all(wish => wish.is_met(texture))
}

// There's a tip for a string that dropped only tiny crystals.
pub fn Customer.payment(self, worst_drop: Int) -> Int {
  claim result == if worst_drop < tiny_below { 6 * @price() / 5 } else { @price() }
  claim result > 0

  @price() + if dropped_only_tiny(worst_drop) { @price() / 5 } else { 0 }
}

// Reads the number that a player has typed.
pub fn read_day_number(text: Str) -> DayNumber? { DayNumber.of(try text.trim().parse_digits(10)) }
