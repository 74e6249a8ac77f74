// A gem is all that's needed to draw a crystal, whether it's on the string or on the shelf.
import ./point { Point }
import ./sugar { total_grains }

// The corners are in clockwise order, and are measured in sites from the top of the string.
pub data Gem { size: Int where 1 <= it <= total_grains, corners: List<Point> }
  where corners.size >= 3

pub fn Gem.center(self) -> Point {
  var total = Point {}
  for corner in @corners { total += corner }
  total / F64(@corners.size)
}

pub fn Gem.radius(self) -> F64 {
  center = @center()
  @corners.sum(corner => (corner - center).length()) / F64(@corners.size)
}

// Nobody can see a tenth of a site, and shorter numbers take less room to save.
pub fn Gem.rounded(self) -> Gem {
  corners = @corners.map(corner => Point { x: to_tenths(corner.x), y: to_tenths(corner.y) })
  Gem { size: @size, corners }
}

fn to_tenths(length: F64) -> F64 { (length * 10.0).round() / 10.0 }
