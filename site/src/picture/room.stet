// The parts of the kitchen that never change: the wall, the rail and the counter.
import browser
import ../rules/point { Point }
import ./layout { counter_y, height, rail_y }
import ./pen { Pen, draw_glow, fill_rounded, gradient, hsl, scatter, trace_circle }

const tile_width = 76.0
const tile_height = 38.0
const tiles_from = 410.0

// `reach` is how far the canvas goes to each side of the string.
pub fn draw_room(pen: Pen, reach: F64) {
  draw_tiles(pen, reach)
  draw_glow(pen, Point { y: 170.0 }, 400.0, 28.0, 0.16)
  pen.fill_style =
    gradient(pen, Point { y: counter_y }, Point { y: height }, ["#8a5a3c", "#4b2c20"])
  pen.fill_rect(-reach, counter_y, reach * 2.0, height)
}

fn draw_tiles(pen: Pen, reach: F64) {
  across = (reach / tile_width).ceil().to_int_clamped(0, 60) + 1
  for row in 0..9 {
    for column in -across..across {
      x = (F64(column) + F64(row % 2) / 2.0) * tile_width
      pen.fill_style = hsl(282.0, 24.0, 30.0, 0.2 + 0.12 * scatter(row * 131 + column))
      fill_rounded(
        pen,
        x + 1.5,
        tiles_from + F64(row) * tile_height,
        tile_width - 3.0,
        tile_height - 3.0,
        3.0,
      )
    }
  }
}

// The string winds on a spool, which turns as it's let down.
pub fn draw_rail(pen: Pen, reach: F64, depth: F64) {
  brass: [Str; 3] = ["#f6d591", "#b9843c", "#5f3c18"]
  pen.fill_style = gradient(pen, Point { y: rail_y - 4.0 }, Point { y: rail_y + 4.0 }, brass)
  pen.fill_rect(-reach, rail_y - 4.0, reach * 2.0, 8.0)

  hub = Point { x: 15.0, y: rail_y }
  pen.fill_style =
    gradient(pen, hub - Point { x: 14.0, y: 14.0 }, hub + Point { x: 14.0, y: 14.0 }, brass)
  trace_circle(pen, hub, 17.0)
  pen.fill()
  pen.fill_style = "#3a2317"
  for i in 0..5 {
    trace_circle(pen, hub + Point.at_angle(F64(i) * 1.2566 - depth / 9.0) * 10.0, 3.2)
    pen.fill()
  }
}
