// What a customer would notice about a stick of candy.
import ./crystal { Crystal }
import ./grid { row_of, string_rows }

// A crystal is tiny if it has fewer grains than this, and large if it has at least that many.
pub const tiny_below = 20
pub const large_from = 120

pub fn is_tiny(grains: Int) -> Bool { grains < tiny_below }

// This earns a star for an order, and a tip at the market. `worst_drop` is the grains in the
// biggest piece that has fallen.
pub fn dropped_only_tiny(worst_drop: Int) -> Bool { is_tiny(worst_drop) }

pub data Texture {
  grains: Int = 0,
  tiny: Int = 0,
  large: Int = 0,
  // The grains in the biggest crystal.
  biggest: Int = 0,
  // The grains that are below the middle of the string.
  low_grains: Int = 0,
}

pub fn texture_of(crystals: [Crystal]) -> Texture {
  claim result.grains == crystals.sum(crystal => crystal.size())
  claim result.tiny == crystals.count(crystal => crystal.size() < tiny_below)
  claim result.large == crystals.count(crystal => crystal.size() >= large_from)
  claim result.tiny + result.large <= crystals.size
  claim every crystal in crystals { crystal.size() <= result.biggest }
  claim result.biggest == 0 or any crystal in crystals { crystal.size() == result.biggest }
  claim result.low_grains
    == crystals.sum(crystal => crystal.sites.count(site => 2 * row_of(site) >= string_rows))

  var texture = Texture {}
  for crystal in crystals {
    size = crystal.size()
    texture.grains += size
    texture.biggest = max(texture.biggest, size)
    texture.low_grains += crystal.sites.count(site => row_of(site) >= string_rows / 2)
    if is_tiny(size) { texture.tiny += 1 } else if size >= large_from { texture.large += 1 }
  }

  texture
}

// This is rounded down, and is 0 for a bare string.
pub fn Texture.percent_low(self) -> Int {
  if @grains == 0 { 0 } else { 100 * @low_grains / @grains }
}
