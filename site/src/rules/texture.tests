import ./grid { site_at }

// A crystal that fills rows of 20 sites, starting at this row.
fn block(size: Int, row: Int) -> Crystal {
  Crystal { id: row, sites: List.filled_by(size, i => site_at(i % 20, row + i / 20)) }
}

test "crystals are sorted by size, right at the limits" {
  texture = texture_of([block(19, 0), block(20, 2), block(120, 38), block(119, 70)])
  expect texture == Texture { grains: 278, tiny: 1, large: 1, biggest: 120, low_grains: 179 }
  expect texture.percent_low() == 64
}

expect texture_of([]).percent_low() == 0
