// A crystal's habit is the shape that it takes when it has room: a slanted prism with six faces.
// Lengths here are counted in sites.
import math { pi, tau }
import random { Rng }
import ./grid { Site, column_of, row_of, string_left }
import ./point { Point }

pub const face_count = 6

// A face looks along `normal`, and moves outward at `pace` as the crystal grows.
data Face { normal: Point, pace: F64 }

// The faces are in clockwise order. Each has a twin on the far side, which isn't listed.
pub type Habit { pub readonly seed: Site, faces: [Face; 3] }

pub fn Habit.random(seed: Site, edit rng: Rng) -> Habit {
  tilt = tau * rng.float()
  slant = 0.3 + 0.55 * rng.float()
  length = 1.05 + 0.3 * rng.float()
  faces = [
    Face { normal: Point.at_angle(tilt - slant), pace: length },
    Face { normal: Point.at_angle(tilt + 1.2 - slant), pace: length },
    Face { normal: Point.at_angle(tilt + pi / 2.0), pace: 1.0 / length },
  ]
  Habit { seed, faces }
}

// Where a site's middle is, measured from the top of the string.
pub fn center_of(site: Site) -> Point {
  Point { x: F64(column_of(site) - string_left) - 0.5, y: F64(row_of(site)) + 0.5 }
}

// How many layers out from the seed a site is. Filling the inner layers first keeps faces flat.
pub fn Habit.layer_of(self, site: Site) -> F64 {
  offset = center_of(site) - center_of(@seed)
  var layer = 0.0
  for face in @faces {
    layer = max(layer, offset.dot(face.normal).abs() / face.pace)
  }

  layer
}

// The corners of the tightest shape with these faces that covers the sites, in clockwise order.
pub fn Habit.outline(self, sites: [Site]) -> List<Point> {
  require not sites.is_empty()

  normals = @faces.map(face => face.normal) + @faces.map(face => face.normal * -1.0)
  reaches = normals.map(normal => reach_along(normal, sites))
  List.filled_by(face_count, i => {
    next = (i + 1) % face_count
    meeting_point(normals[i], reaches[i], normals[next], reaches[next])
  })
}

fn reach_along(normal: Point, sites: [Site]) -> F64 {
  var reach = center_of(sites[0]).dot(normal)
  for site in sites { reach = max(reach, center_of(site).dot(normal)) }
  reach + 0.7  // That's about how far a site's corners are from its middle.
}

// Where two faces meet, given each one's normal and how far it has reached along that.
fn meeting_point(a: Point, a_reach: F64, b: Point, b_reach: F64) -> Point {
  Point { x: a_reach * b.y - b_reach * a.y, y: b_reach * a.x - a_reach * b.x } / a.cross(b)
}
