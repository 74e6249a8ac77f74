// The space around the string is a grid of sites, each of which has room for one grain of sugar.
// Sites are numbered row by row, from the top left.

pub const columns = 64
pub const rows = 100
pub const site_count = columns * rows

// The string is two sites wide. It hangs down the middle, and leaves room below its tip.
pub const string_left = 31
pub const string_rows = 82

pub type Site = Int where 0 <= it < site_count

pub fn column_of(site: Site) -> Int { site % columns }
pub fn row_of(site: Site) -> Int { site / columns }

pub fn site_at(column: Int, row: Int) -> Site {
  require 0 <= column < columns and 0 <= row < rows
  claim column_of(result) == column and row_of(result) == row

  row * columns + column
}

pub fn is_string(site: Site) -> Bool {
  string_left <= column_of(site) <= string_left + 1 and row_of(site) < string_rows
}

// Whether the site is on the left, right or bottom edge, beyond which there's only syrup.
pub fn is_edge(site: Site) -> Bool {
  column_of(site) == 0 or column_of(site) == columns - 1 or row_of(site) == rows - 1
}

pub fn is_beside_string(site: Site) -> Bool {
  claim result == any other: Site { touches(site, other) and is_string(other) }

  neighbors(site).any(is_string)
}

// Two sites touch if they share a face. Sharing a corner isn't enough.
pub spec fn touches(a: Site, b: Site) -> Bool {
  (column_of(a) - column_of(b)).abs() + (row_of(a) - row_of(b)).abs() == 1
}

// The sites across this one's four faces. Where the grid ends, the site stands in for its neighbor.
pub fn neighbors(site: Site) -> [Site; 4] {
  claim every other in result { other == site or touches(site, other) }
  claim every other: Site {
    if touches(site, other) { result.has(other) }
  }

  [
    if column_of(site) > 0 { site - 1 } else { site },
    if column_of(site) < columns - 1 { site + 1 } else { site },
    if row_of(site) > 0 { site - columns } else { site },
    if row_of(site) < rows - 1 { site + columns } else { site },
  ]
}

expect neighbors(site_at(5, 1)) == [68, 70, 5, 133]
expect neighbors(site_at(63, 0)) == [62, 63, 63, 127]

// The claims about sugar rest on these two, so they're checked against sites worked out by hand.
test "the string is down the middle, and the syrup is beyond every edge but the top" {
  on_string = [(31, 0), (32, 0), (31, 81), (32, 81)]
  on_edge = [(0, 0), (0, 50), (63, 50), (31, 99)]
  neither = [(30, 0), (33, 81), (31, 82), (1, 50), (62, 50), (31, 98)]
  for (column, row) in on_string[..] + on_edge + neither {
    expect is_string(site_at(column, row)) == on_string.has((column, row))
    expect is_edge(site_at(column, row)) == on_edge.has((column, row))
  }
}
