import ./customer { Customer }
import ./recipe { Cook }

test "a stick has the batch's crystals, and is named for an order only if it filled that" {
  var cook = Cook(:first_taste)
  while not cook.is_done() { cook.work() }
  served = Stick.of(cook.batch, :first_taste, :honey, Clock.now())
  expect (served.title(), served.stars) == ("First Taste", 3)
  expect served.grains() == cook.batch.sugar.on_string()
  expect served.biggest() == texture_of(cook.batch.crystals).biggest
  expect json.decode<Stick>(json.encode(served)) == served

  kept = Stick.of(cook.batch, :boulders, :cherry, Clock.now())
  expect (kept.title(), kept.stars) == ("Cherry special", 0)
}

test "a stick that's sold has its order's name, its day and its coins, but no stars" {
  sale = Sale { string: 1, customer: Customer { order: :pebbles, portion: :full }, coins: 72 }
  stick = Stick.sold(Batch(1), 62, sale, Clock.now())
  expect (stick.title(), stick.flavor, stick.stars) == ("River Pebbles", :lime, 0)
  expect stick.receipt == Receipt { order: :pebbles, day: 62, coins: 72 }
  expect json.decode<Stick>(json.encode(stick)) == stick
}
