// The wall, the counter, and the rail with all that hangs from it.
import browser
import math { tau }
import ../rules/point { Point }
import ./layout { counter_y, height, rail_y, width }
import ./pen { Pen, clear_to_fit, draw_glow, fill_rounded, gradient, hsl, scatter, trace_circle }

const brass: [Str; 3] = ["#f6d591", "#b9843c", "#5f3c18"]
const wood = "#6d452f"

const tile_width = 76.0
const tile_height = 38.0
const tiles_from = 410.0

// Scales the pen to the scene, and returns how far the canvas goes to each side of the string.
pub fn frame_scene(pen: Pen) -> F64 {
  size = clear_to_fit(pen)
  scale = max(min(size.x / width, size.y / height), 0.1)
  pen.translate(size.x / 2.0, size.y - height * scale)
  pen.scale(scale, scale)
  size.x / scale / 2.0
}

pub fn draw_room(pen: Pen) {
  reach = frame_scene(pen)
  draw_tiles(pen, reach)
  draw_glow(pen, Point { y: 170.0 }, 400.0, 28.0, 0.16)
  pen.fill_style =
    gradient(pen, Point { y: counter_y }, Point { y: height }, ["#8a5a3c", "#4b2c20"])
  pen.fill_rect(-reach, counter_y, reach * 2.0, height)
  pen.fill_style = gradient(pen, Point { y: rail_y - 4.0 }, Point { y: rail_y + 4.0 }, brass)
  pen.fill_rect(-reach, rail_y - 4.0, reach * 2.0, 8.0)
  draw_whisk(pen, -196.0)
  draw_spoon(pen, 196.0)
}

fn draw_hook(pen: Pen, x: F64) {
  pen.stroke_style = "#9a7038"
  pen.line_width = 2.5
  pen.begin_path()
  pen.ellipse(x, rail_y + 8.0, 5, 14, 0, 0, tau)
  pen.stroke()
}

fn draw_whisk(pen: Pen, x: F64) {
  draw_hook(pen, x)
  pen.stroke_style = "#6f5b7c"
  pen.line_width = 1.4
  for bulge in [16.0, 42.0, 70.0] {
    pen.begin_path()
    pen.move_to(x, 106)
    pen.bezier_curve_to(x - bulge, 232, x + bulge, 232, x, 106)
    pen.stroke()
  }

  pen.fill_style = wood
  fill_rounded(pen, x - 5.5, 42.0, 11.0, 72.0, 5.0)
}

fn draw_spoon(pen: Pen, x: F64) {
  draw_hook(pen, x)
  pen.fill_style = wood
  fill_rounded(pen, x - 4.0, 42.0, 8.0, 140.0, 4.0)
  pen.begin_path()
  pen.ellipse(x, 200, 18, 28, 0, 0, tau)
  pen.fill()
  pen.fill_style = "#00000030"
  pen.begin_path()
  pen.ellipse(x, 202, 12, 21, 0, 0, tau)
  pen.fill()
}

fn draw_tiles(pen: Pen, reach: F64) {
  across = (reach / tile_width).ceil().to_int_clamped(0, 60) + 1
  for row in 0..9 {
    for column in -across..across {
      x = (F64(column) + F64(row % 2) / 2.0) * tile_width
      pen.fill_style = hsl(282.0, 24.0, 30.0, 0.2 + 0.12 * scatter(row * 131 + column))
      fill_rounded(
        pen,
        x + 1.5,
        tiles_from + F64(row) * tile_height,
        tile_width - 3.0,
        tile_height - 3.0,
        3.0,
      )
    }
  }
}

// The string winds on a spool, which turns as it's let down.
pub fn draw_spool(pen: Pen, depth: F64) {
  hub = Point { x: 15.0, y: rail_y }
  pen.fill_style =
    gradient(pen, hub - Point { x: 14.0, y: 14.0 }, hub + Point { x: 14.0, y: 14.0 }, brass)
  trace_circle(pen, hub, 17.0)
  pen.fill()
  pen.fill_style = "#3a2317"
  for i in 0..5 {
    trace_circle(pen, hub + Point.at_angle(F64(i) * tau / 5.0 - depth / 9.0) * 10.0, 3.2)
    pen.fill()
  }
}
