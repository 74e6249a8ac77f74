// Draws crystals and the string that they grow on. The pen's unit here is one site of the grid.
import browser
import ../rules/gem { Gem }
import ../rules/grid { string_rows }
import ../rules/point { Point }
import ./pen { Pen, draw_line, fraction, gradient, hsl, scatter, trace_circle, trace_polygon }

// Draws the string from `top` to its tip. It reddens as `heat` goes from 0 to 1.
pub fn draw_string(pen: Pen, top: F64, heat: F64 = 0.0) {
  tip = Point { y: F64(string_rows) - 1.0 }
  (hue, saturation) = (38.0 - 34.0 * heat, 45.0 + 55.0 * heat)
  color = hsl(hue, saturation, 84.0 - 26.0 * heat)
  pen.line_cap = :butt
  draw_line(pen, Point { y: top }, tip, color, 1.7)

  pen.stroke_style = hsl(hue, saturation - 15.0, 56.0 - 18.0 * heat)
  pen.line_width = 0.35
  pen.begin_path()
  var y = tip.y - 2.0
  while y > top {
    pen.move_to(-0.85, y + 1.2)
    pen.line_to(0.85, y)
    y -= 1.7
  }

  pen.stroke()
  pen.fill_style = color
  trace_circle(pen, tip, 1.4)
  pen.fill()
}

// The light wanders a little as time passes, which makes the facets shimmer.
pub fn draw_gems(pen: Pen, gems: [Gem], hue: F64, seconds: F64) {
  light = Point.at_angle(-2.2 + 0.45 * (seconds * 0.8).sin())
  for gem in gems { draw_gem(pen, gem, hue, light) }
}

// A gem is a flat top, with a sloping facet from there down to each side.
pub fn draw_gem(pen: Pen, gem: Gem, hue: F64, light: Point) {
  center = gem.center()
  paleness = 20.0 / (1.0 + F64(gem.size) / 14.0)
  top = gem.corners.map(
    corner => center.toward(corner, 0.56) + Point { x: -0.07, y: -0.1 } * gem.radius()
  )
  pen.line_join = :round
  pen.line_width = 0.7
  pen.stroke_style = hsl(hue - 8.0, 85.0, 22.0, 0.45)
  trace_polygon(pen, gem.corners)
  pen.stroke()

  pen.line_width = 0.22
  pen.stroke_style = hsl(hue, 100.0, 92.0, 0.4)
  for i, corner in gem.corners {
    next = (i + 1) % top.size
    shine = facing(corner, gem.corners[next]).dot(light)
    pen.fill_style = hsl(hue + 10.0 * shine, 84.0, 53.0 + paleness + 24.0 * shine, 0.88)
    trace_polygon(pen, [corner, gem.corners[next], top[next], top[i]])
    pen.fill()
    pen.stroke()
  }

  reach = light * (gem.radius() * 0.6)
  pen.fill_style = sheen(pen, center + reach, center - reach, hue, paleness)
  trace_polygon(pen, top)
  pen.fill()
}

fn sheen(pen: Pen, from: Point, to: Point, hue: F64, paleness: F64) -> CanvasGradient {
  bright = hsl(hue + 8.0, 96.0, 80.0 + paleness * 0.7, 0.92)
  deep = hsl(hue - 4.0, 88.0, 54.0 + paleness, 0.8)
  gradient(pen, from, to, [bright, deep])
}

// Which way a side looks, if it runs clockwise between these corners.
fn facing(from: Point, to: Point) -> Point {
  side = to - from
  Point { x: side.y, y: -side.x } / max(side.length(), 0.001)
}

// Each gem's corners take turns to catch the light. Large gems flash more often, and brighter.
pub fn draw_glints(pen: Pen, gems: [Gem], seconds: F64) {
  for i, gem in gems {
    period = 1.6 + 60.0 / (F64(gem.size) + 5.0) + scatter(i)
    turn = seconds / period + scatter(i, 1.0)
    into_flash = fraction(turn) * period / 0.6
    if into_flash >= 1.0 { continue }

    corner = gem.corners[(turn.to_int_clamped(0, 1_000_000) + i) % gem.corners.size]
    size = (1.6 + 0.3 * gem.radius()) * 4.0 * into_flash * (1.0 - into_flash)
    draw_star(pen, gem.center().toward(corner, 0.62), size)
  }
}

pub fn draw_star(pen: Pen, center: Point, size: F64) {
  (x, y) = (center.x, center.y)
  pen.fill_style = "#fff"
  pen.begin_path()
  pen.move_to(x, y - size)
  pen.quadratic_curve_to(x, y, x + size, y)
  pen.quadratic_curve_to(x, y, x, y + size)
  pen.quadratic_curve_to(x, y, x - size, y)
  pen.quadratic_curve_to(x, y, x, y - size)
  pen.fill()
}
