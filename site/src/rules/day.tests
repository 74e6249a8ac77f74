fn started(number: DayNumber) -> Day {
  var day = Day(number, 10)
  day.start_clocks()
  day
}

fn run(edit day: Day, ticks: Int) {
  for _ in 0..ticks { day.tick() }
}

// This suits a full First Taste and a full River Pebbles, who both open day 62.
const pebbles = Texture { grains: 1000, tiny: 3 }

test "no clock moves until the day has started, or once it's over" {
  var day = Day(62, 10)
  run(edit day, 5000)
  expect day == Day(62, 10)

  day.start_clocks()
  run(edit day, 4799)
  expect not day.is_over()
  day.tick()
  closed = copy day
  run(edit day, 5000)
  expect day.is_over() and day == closed
}

test "a Hoarfrost is gone exactly a minute after stepping up, and counts as unserved" {
  var day = started(2)
  expect (day.customer(:first).portion, day.customer(:first).order) == (:small, :hoarfrost)
  run(edit day, 1199)
  expect day.can_sell(:first, 10, Texture { tiny: 54 }) and day.unserved == 0
  day.tick()
  expect not day.can_sell(:first, 10, Texture { tiny: 54 }) and day.unserved == 1
  expect day.turn(:first) == Turn { place: 1, ticks_left: 1200 }
}

test "a string that suits two customers is sold to one, and the other waits on" {
  var day = started(62)
  run(edit day, 100)
  expect day.can_sell(:first, 10, pebbles) and day.can_sell(:second, 10, pebbles)
  expect day.sell(:second, 10, pebbles, 0)?.coins == 72
  expect day.sell(:first, 10, pebbles, 0) is none
  day.tick()
  expect day.takings() == 72 and day.turn(:first) == Turn { place: 0, ticks_left: 999 }
}

test "a string from before the day can't be sold, and nor can one at 0:00" {
  var day = started(62)
  expect day.sell(:second, 9, pebbles, 0) is none
  expect day.can_sell(:second, 10, pebbles)

  run(edit day, 4799)
  expect day.can_sell(:first, 10, pebbles)
  day.tick()
  expect day.sell(:first, 10, pebbles, 0) is none and day.takings() == 0
}

// Between them, these suit every customer.
table Candy | texture: Texture {
  smooth    | Texture { grains: 3000, large: 6, biggest: 500, low_grains: 3000 }
  frosty    | Texture { tiny: 90 }
  sugared   | Texture { large: 5, tiny: 80 }
}

type Pause = Int where 0 <= it <= 70
type FewStrings = Int where 8 <= it <= 20

type Step =
  | wait(seconds: Pause)
  | offer(line: Line, string: FewStrings, candy: Candy, dropped_big: Bool)

// The model keeps the second at which each customer stepped up, where a Day counts down.
test "a day agrees with a plain model, and its lines bring the same customers however it goes" (
  number: DayNumber,
  steps: List<Step>,
) {
  var day = started(number)
  var now = 0, places = [0, 0, 0], since = [0, 0, 0], sold = List<Int>(), takings = 0, unserved = 0
  for step in steps {
    match step {
      :wait(seconds) => {
        run(edit day, 20 * seconds)
        now = min(now + seconds, 240)
      }
      :offer(line, string, candy, dropped_big) => {
        customer = customer_at(number, line, places[Int(line)])
        sells =
          now < 240 and string >= 10 and not sold.has(string) and customer.would_buy(candy.texture)
        expect (day.sell(line, string, candy.texture, if dropped_big { 20 } else { 19 })
            is not none)
          == sells
        if sells {
          sold.push(string)
          takings += customer.price() + if dropped_big { 0 } else { customer.price() / 5 }
          places[Int(line)] += 1
          since[Int(line)] = now
        }
      }
    }

    for i, line in Line.all {
      while now >= since[i] + customer_at(number, line, places[i]).order.par + 30 {
        since[i] += customer_at(number, line, places[i]).order.par + 30
        places[i] += 1
        unserved += 1
      }

      customer = customer_at(number, line, places[i])
      expect day.customer(line) == customer
      expect day.turn(line).ticks_left == 20 * (since[i] + customer.order.par + 30 - now)
    }

    expect (day.ticks_left, day.takings(), day.unserved) == (20 * (240 - now), takings, unserved)
  }
}
