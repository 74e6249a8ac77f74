import ./grid { site_at }

fn size_after(size: Int, warmth: F64, rounding: F64) -> Int {
  var rng = random.new(0)
  crystal = Crystal { id: 0, sites: List.filled_by(size, i => site_at(i % 30, i / 30)) }
  size - rim_to_melt(crystal, Habit.random(0, edit rng), 0, warmth, 0.05, rounding).size
}

test "melting never leaves a crystal larger than one that was bigger" {
  (warmth, rounding) = (each(0.01, 0.5, 1.6), each(0.0, 0.4, 0.99))
  left = List.filled_by(300, i => size_after(i + 1, warmth, rounding))
  expect left == left.sorted()
}
