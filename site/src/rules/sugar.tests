import ./grid { site_at, string_left }

const submerged = 0

// The site that's this far out from the string's right side.
fn out(distance: Int, row: Int) -> Site { site_at(string_left + 1 + distance, row) }

// Seeds a crystal at each place in turn.
fn built(places: [(Int, Int)]) -> Sugar {
  var sugar = Sugar()
  for (distance, row) in places { expect sugar.seed(out(distance, row), submerged) }
  sugar
}

test "a seed needs the string or a crystal to sit on, under the surface" {
  var sugar = Sugar()
  expect not sugar.seed(out(2, 10), submerged)
  expect not sugar.seed(out(0, 10), submerged)
  expect not sugar.seed(out(1, 10), 11)
  expect sugar.seed(out(1, 10), 10)
  expect sugar.seed(out(2, 10), 10)
  expect sugar.on_string() == 2 and sugar.dissolved == 5998
}

test "a crystal grows on its own faces, a layer at a time" {
  var sugar = built([(1, 10), (1, 20)])
  sugar.grow(
    [Bud { site: out(2, 10), crystal: 0 }, Bud { site: out(3, 10), crystal: 0 }],
    submerged,
  )
  sugar.grow(
    [Bud { site: out(2, 20), crystal: 0 }, Bud { site: out(2, 21), crystal: 1 }],
    submerged,
  )
  expect sugar.grains[out(2, 10)] == 0
  expect sugar.on_string() == 3
}

test "nothing grows in a pocket that the syrup can't get into" {
  var sugar = built([(1, 9), (2, 9), (2, 10), (1, 11)])
  sugar.grow([Bud { site: out(1, 10), crystal: 0 }], submerged)
  expect not sugar.seed(out(1, 10), submerged)
  expect sugar.on_string() == 4
}

test "nothing grows in a cup whose rim is above the surface" {
  var sugar = built([(1, 12), (2, 12), (2, 11), (2, 10)])
  expect not sugar.seed(out(1, 11), 10)
  expect sugar.seed(out(1, 11), 9)
}

// An arch that stands on the string at rows 10 and 12.
const arch = [(1, 10), (2, 10), (2, 11), (2, 12), (1, 12)]

test "an arch stays up on one foot, and falls when it loses the other" {
  var sugar = built(arch)
  expect grain_count(sugar.melt([out(1, 10)])) == 0
  expect (sugar.dissolved, sugar.on_string(), sugar.fallen) == (5996, 4, 0)

  fell = sugar.melt([out(1, 12)])
  expect [fell[out(2, 10)], fell[out(2, 11)], fell[out(2, 12)]] == [1, 2, 3]
  expect (sugar.dissolved, sugar.on_string(), sugar.fallen) == (5997, 0, 3)
}

test "a corner isn't a connection" {
  var sugar = built([(1, 10), (2, 10), (2, 11)])
  _ = sugar.melt([out(2, 10)])
  expect (sugar.on_string(), sugar.fallen) == (1, 1)
}

test "melting an empty site, or one site twice, makes no sugar" {
  var sugar = built([(1, 10)])
  _ = sugar.melt([out(1, 10), out(1, 10), out(9, 9), out(0, 10)])
  expect sugar.dissolved == 6000
}

test "no more can be reclaimed than has fallen" {
  var sugar = built(arch)
  _ = sugar.melt([out(1, 10), out(1, 12)])
  sugar.reclaim(2)
  expect sugar.fallen == 1
  sugar.reclaim(2)
  expect (sugar.dissolved, sugar.fallen) == (6000, 0)
}
