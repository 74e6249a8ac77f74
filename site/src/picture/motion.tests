import ../rules/batch { block, string_with }

test "the picture has the batch's crystals on the string, and its fallen sugar in the heap" {
  var batch = Batch(each(1, 2)), most_fallen = 0
  var motion = Motion(batch)
  for tick in 0..720 {
    // Sitting out the first warm spell leaves crystals that are big enough to drop in the second.
    fallen = batch.tick(tick < 130 or tick > 260)
    motion.follow(batch, fallen)
    motion.advance(batch, tick_seconds)
    expect motion.gems().sum(gem => gem.size) == batch.sugar.on_string()
    expect motion.heap.grains() == batch.sugar.fallen
    expect motion.heap.shards.all(
      shard => shard.position.x.abs() < layout.pot_radius and shard.position.y < layout.floor_y
    )
    most_fallen = max(most_fallen, batch.sugar.fallen)
  }

  expect most_fallen > 50
}

test "a new string over the same pot has the old heap, which melts as the bottom does" {
  var batch = Batch(1)
  var motion = Motion(batch)
  for tick in 0..480 {
    pieces = batch.tick(tick < 130 or tick > 260)
    motion.follow(batch, pieces)
  }

  (heap, fallen) = (copy motion.heap, batch.sugar.fallen)

  batch = batch.restrung(2)
  motion = Motion(batch, heap: heap)
  expect motion.heap == heap and heap.grains() == fallen > 50
  for _ in 0..240 {
    pieces = batch.tick(false)
    motion.follow(batch, pieces)
  }

  expect motion.heap.grains() == batch.sugar.fallen < fallen
}

test "once the string is out, the picture settles on the true outlines" {
  var batch = Batch(1)
  var motion = Motion(batch)
  for tick in 0..160 {
    fallen = batch.tick(tick < 100)
    motion.follow(batch, fallen)
    motion.advance(batch, tick_seconds)
  }

  shown = motion.gems()
  expect motion.depth == 0.0 and shown.size == batch.crystals.size
  for i, gem in batch.gems() {
    expect (gem.corners[0] - shown[i].corners[0]).length() < 0.01
  }
}

test "the surface is drawn just where the rules put it, as the string goes down and up" {
  var batch = Batch(1)
  var motion = Motion(batch)
  for tick in 0..24 {
    _ = batch.tick(tick < 12)
    motion.advance(batch, tick_seconds)
    waterline_y = layout.string_top(motion.depth) + F64(batch.waterline()) * layout.site_size
    expect (waterline_y - layout.surface_y).abs() < 0.01
  }
}

test "a snapped crystal tumbles from its place into the pot, and lies at the bottom" {
  var batch = string_with([block(5, 150), block(30, 200), block(55, 12)])
  var motion = Motion(batch)
  fallen = batch.snap()
  motion.follow(batch, fallen, is_snap: true)
  expect motion.gems().map(gem => gem.size) == [150, 12] and motion.puffs.is_empty()
  expect motion.heap.shards.map(shard => shard.grains_left) == [200]
  expect motion.heap.shards[0].position.y < layout.rim_y - 100.0

  for _ in 0..14 { motion.advance(batch, tick_seconds) }
  splashed = copy motion.heap.shards[0]
  expect splashed.position.y > layout.surface_y and splashed.angle.abs() > 2.0

  for _ in 0..40 { motion.advance(batch, tick_seconds) }
  resting = motion.heap.shards[0].position
  expect layout.floor_y - 40.0 < resting.y < layout.floor_y and resting.x.abs() < layout.pot_radius
}
