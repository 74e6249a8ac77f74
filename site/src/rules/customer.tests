const medium_chandelier = Customer { order: :chandelier, portion: :medium }

test "a medium Chandelier scales its counts and its price, but not its limit or its wait" {
  expect medium_chandelier.wishes()
    == [:at_least(:grains, 2400), :at_least(:large, 5), :at_most(:tiny, 2)]
  expect medium_chandelier.price() == 160 and medium_chandelier.patience() == 135
  expect medium_chandelier.payment(19) == 192 and medium_chandelier.payment(20) == 160
}

fn buys_chandelier(grains: Int, large: Int, tiny: Int) -> Bool {
  medium_chandelier.would_buy(Texture { grains, large, tiny })
}

test buys_chandelier {
  2400, 5, 2 => true
  2399, 5, 2 => false
  2400, 4, 2 => false
  2400, 5, 3 => false
}

test "a small Teardrop still wants 80% in the lower half" {
  customer = Customer { order: :teardrop, portion: :small }
  expect customer.patience() == 85 and customer.payment(0) == 57
  expect customer.would_buy(Texture { grains: 720, low_grains: 576 })
  expect not customer.would_buy(Texture { grains: 720, low_grains: 575 })
}

test "a small Hoarfrost wants 54 tiny crystals and no large" {
  customer = Customer { order: :hoarfrost, portion: :small }
  expect customer.wishes() == [:at_least(:tiny, 54), :at_most(:large, 0)]
  expect customer.patience() == 60 and customer.payment(0) == 18
}

// The small, the medium and the full price, and the wait.
fn terms_of(order: Order) -> (List<Int>, Int) {
  prices = Portion.all.map(portion => Customer { order, portion }.price())
  (prices, Customer { order, portion: :small }.patience())
}

test terms_of {
  :first_taste => ([9, 12, 15], 55)
  :hoarfrost   => ([15, 20, 25], 60)
  :pebbles     => ([36, 48, 60], 65)
  :teardrop    => ([48, 64, 80], 85)
  :boulders    => ([60, 80, 100], 85)
  :sugared     => ([72, 96, 120], 95)
  :solitaire   => ([90, 120, 150], 110)
  :chandelier  => ([120, 160, 200], 135)
}

test "each line brings its own orders in every size, and no others" (day: DayNumber) {
  (line, orders) = each(
    (Line.first, "First Taste, Hoarfrost"),
    (Line.second, "Boulders, River Pebbles, Teardrop"),
    (Line.third, "Chandelier, Solitaire, Sugared Gems"),
  )
  var sizes = Map<Text, Set<Portion>>()
  for place in 0..200 {
    customer = customer_at(day, line, place)
    sizes.get_or_insert(customer.order.title, Set<Portion>()).add(customer.portion)
  }

  expect sizes.keys().sorted().join(", ") == orders
  expect sizes.all((_, portions) => portions.size == 3)
}

test "the days have every flavor" {
  expect Set.of(List.filled_by(100, i => flavor_on(i + 1))).size == Flavor.all.size
}

fn first_three(day: DayNumber, line: Line) -> Text {
  customers = List.filled_by(3, place => customer_at(day, line, place))
  customers.map(customer => "{customer.portion.name} {customer.order.name}").join(", ")
}

// A saved best names its day, so a number has to go on meaning the same day in later versions.
test "day 42 is always the same" {
  expect flavor_on(42) == :honey
  expect first_three(42, :first) == "medium hoarfrost, full first_taste, small first_taste"
  expect first_three(42, :second) == "full teardrop, full boulders, full pebbles"
  expect first_three(42, :third) == "full sugared, small chandelier, full solitaire"
}

test read_day_number {
  "1"                    => 1
  " 42 "                 => 42
  "9999"                 => 9999
  "0"                    => none
  "10000"                => none
  "4.5"                  => none
  "abc"                  => none
  "-7"                   => none
  "1e3"                  => none
  "4 2"                  => none
  "18446744073709551658" => none
}
