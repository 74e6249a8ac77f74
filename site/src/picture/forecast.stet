// The syrup's temperature, from a moment ago until most of a swing ahead, over its three zones.
import browser
import ../rules/heat { Zone }
import ../rules/point { Point }
import ./pen { Pen, clear_to_fit, draw_line, trace_circle }

const seconds_behind = 2.0
const seconds_shown = 11.0
const margin = 5.0

table color_of(zone: Zone) -> Str {
  :cold => "#9fcbff"
  :cool => "#6fe3b4"
  :warm => "#ff9470"
}

table effect_of(zone: Zone) -> Str {
  :cold => "frosts"
  :cool => "grows"
  :warm => "melts"
}

pub fn draw_forecast(pen: Pen, now: F64, balance: F64) {
  size = clear_to_fit(pen)
  (warm_edge, cold_edge) = (y_of(balance, size), y_of(balance - heat.cold_margin, size))
  draw_band(pen, :warm, 0.0, warm_edge, now, size)
  draw_band(pen, :cool, warm_edge, cold_edge, now, size)
  draw_band(pen, :cold, cold_edge, size.y, now, size)

  present = Point {
    x: size.x * seconds_behind / seconds_shown,
    y: y_of(heat.temperature_at(now), size),
  }

  pen.fill_style = "#150c1e99"
  pen.fill_rect(0, 0, present.x, size.y)
  draw_line(pen, Point { x: present.x }, Point { x: present.x, y: size.y }, "#ffffff70", 1.0)
  pen.fill_style = "#fff"
  trace_circle(pen, present, 5.5)
  pen.fill()
}

fn y_of(temperature: F64, size: Point) -> F64 {
  margin + (size.y - 2.0 * margin) * (1.0 - heat.share_of_scale(temperature))
}

// Draws one zone, and the part of the curve that's in it. Its name stands clear, to the right.
fn draw_band(pen: Pen, zone: Zone, top: F64, bottom: F64, now: F64, size: Point) {
  pen.save()
  pen.begin_path()
  pen.rect(0, top, size.x, bottom - top)
  pen.clip()
  pen.fill_style = "{color_of(zone)}2b"
  pen.fill()

  pen.begin_path()
  var x = 0.0
  while x < size.x - 52.0 {
    pen.line_to(
      x,
      y_of(heat.temperature_at(now - seconds_behind + seconds_shown * x / size.x), size),
    )
    x += 3.0
  }

  pen.stroke_style = color_of(zone)
  pen.line_width = 3
  pen.line_cap = :round
  pen.stroke()

  pen.fill_style = color_of(zone)
  pen.font = "600 12px system-ui, sans-serif"
  pen.text_align = :right
  pen.text_baseline = :middle
  pen.fill_text(effect_of(zone), size.x - 7.0, (top + bottom) / 2.0)
  pen.restore()
}
