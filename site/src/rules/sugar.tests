import ./grid { site_at, string_left }

const submerged = 0

// The site that's this far out from the string's right side.
fn out(distance: Int, row: Int) -> Site { site_at(string_left + 1 + distance, row) }

// Seeds a crystal at each place in turn.
fn built(places: [(Int, Int)]) -> Sugar {
  var sugar = Sugar()
  for (distance, row) in places { expect sugar.seed(out(distance, row), submerged) }
  sugar
}

test "a seed needs the string or a crystal to sit on, under the surface" {
  var sugar = Sugar()
  expect not sugar.seed(out(2, 10), submerged)
  expect not sugar.seed(out(0, 10), submerged)
  expect not sugar.seed(out(1, 10), 11)
  expect sugar.seed(out(1, 10), 10)
  expect sugar.seed(out(2, 10), 10)
  expect sugar.on_string() == 2 and sugar.dissolved == 5998
}

test "a crystal grows on its own faces, a layer at a time" {
  var sugar = built([(1, 10), (1, 20)])
  sugar.grow(
    [Bud { site: out(2, 10), crystal: 0 }, Bud { site: out(3, 10), crystal: 0 }],
    submerged,
  )
  sugar.grow(
    [Bud { site: out(2, 20), crystal: 0 }, Bud { site: out(2, 21), crystal: 1 }],
    submerged,
  )
  expect sugar.grains[out(2, 10)] == 0
  expect sugar.on_string() == 3
}

test "nothing grows in a pocket that the syrup can't get into" {
  var sugar = built([(1, 9), (2, 9), (2, 10), (1, 11)])
  sugar.grow([Bud { site: out(1, 10), crystal: 0 }], submerged)
  expect not sugar.seed(out(1, 10), submerged)
  expect sugar.on_string() == 4
}
