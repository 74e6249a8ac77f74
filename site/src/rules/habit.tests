import ./grid { site_at }

test "an outline goes clockwise round every grain" (seed: u16, first: Site, others: List<Site>) {
  var rng = random.new(seed)
  sites = [first] + others
  corners = Habit.random(first, edit rng).outline(sites)
  for i, corner in corners {
    side = corners[(i + 1) % face_count] - corner
    expect sites.all(site => side.cross(center_of(site) - corner) > 0.0)
  }
}

test "a single grain's outline is about as big as the grain" (seed: u16) {
  var rng = random.new(seed)
  site = site_at(33, 10)
  corners = Habit.random(site, edit rng).outline([site])
  expect corners.all(corner => (corner - Point { x: 1.5, y: 10.5 }).length() < 1.0)
}

test "layers count outward from the seed, the same on both sides" (seed: u16) {
  var rng = random.new(seed)
  habit = Habit.random(site_at(40, 40), edit rng)
  expect habit.layer_of(site_at(40, 40)) == 0.0
  expect habit.layer_of(site_at(43, 42)) == habit.layer_of(site_at(37, 38))
  expect habit.layer_of(site_at(43, 42)) < habit.layer_of(site_at(46, 44))
}
