// The glass pot, its syrup and the stove.
import browser
import math { tau }
import ../rules/heat { cold_margin }
import ../rules/point { Point }
import ./layout { counter_y, floor_y, pot_radius, rim_y, surface_y }
import ./pen {
  Pen, draw_glow, draw_line, fill_rounded, fraction, gradient, hsl, scatter, trace_circle,
}

const copper: [Str; 4] = ["#7a3a20", "#f0aa78", "#c46a3c", "#6a3019"]

// Syrup is blue when it's cold, green when it's cool, and amber to red when it's warm. It fades to
// gray at the balance, where the hue jumps. `excess` is how many degrees it's above that.
data Tint { hue: F64, saturation: F64 }

fn tint_for(excess: F64) -> Tint {
  hue = if excess > 0.0 {
    max(32.0 - 1.1 * excess, 0.0)
  } else {
    165.0 + 50.0 * ((-excess - cold_margin + 3.0) / 6.0).clamp(0.0, 1.0)
  }

  Tint { hue, saturation: min(30.0 * excess.abs(), 72.0) }
}

fn Tint.at(self, lightness: F64, alpha: F64) -> Text { hsl(@hue, @saturation, lightness, alpha) }

// Traces the inside of the pot from `top` down. `swell` is the height of the waves along that edge.
fn trace_inside(pen: Pen, top: F64, swell: F64, seconds: F64) {
  pen.begin_path()
  for step in 0..=40 {
    x = pot_radius * (F64(step) / 20.0 - 1.0)
    wave = (x.abs() / 13.0 - seconds * 9.0).sin() * swell
      + (x / 31.0 + seconds * 1.7).sin() * min(swell, 0.8)
    pen.line_to(x, top + wave)
  }

  pen.arc_to(pot_radius, floor_y, 0, floor_y, 30)
  pen.arc_to(-pot_radius, floor_y, -pot_radius, top, 30)
  pen.close_path()
}

// The syrup that's behind the candy.
pub fn draw_syrup(pen: Pen, excess: F64, swell: F64, seconds: F64) {
  tint = tint_for(excess)
  draw_glow(pen, Point { y: 560.0 }, 330.0, tint.hue, tint.saturation / 260.0)
  (top, middle, bottom) = (tint.at(32.0, 0.93), tint.at(17.0, 0.95), tint.at(27.0, 0.96))
  pen.fill_style =
    gradient(pen, Point { y: surface_y }, Point { y: floor_y }, [top, middle, middle, bottom])
  trace_inside(pen, surface_y, swell, seconds)
  pen.fill()
}

// The syrup and the glass that are in front of the candy.
pub fn draw_glass(pen: Pen, excess: F64, swell: F64, seconds: F64) {
  tint = tint_for(excess)
  trace_inside(pen, surface_y, swell, seconds)
  pen.fill_style = tint.at(55.0, 0.07)
  pen.fill()
  pen.stroke_style = tint.at(82.0, 0.6)
  pen.line_width = 1.5
  pen.stroke()

  trace_inside(pen, rim_y, 0.0, 0.0)
  sheen: [Str; 7] = ["#ffffff30", "#ffffff08", "#fff0", "#fff0", "#fff0", "#ffffff04", "#ffffff22"]
  pen.fill_style = gradient(pen, Point { x: -pot_radius }, Point { x: pot_radius }, sheen)
  pen.fill()
  pen.stroke_style = "#ffffff55"
  pen.line_width = 4
  pen.stroke()

  pen.line_cap = :round
  x = 16.0 - pot_radius
  draw_line(pen, Point { x, y: 400.0 }, Point { x, y: 590.0 }, "#ffffff2c", 6.0)
  draw_line(pen, Point { x, y: 606.0 }, Point { x, y: 626.0 }, "#ffffff2c", 6.0)
  draw_rim(pen)
}

fn draw_rim(pen: Pen) {
  pen.stroke_style = "#b96438"
  pen.line_width = 7
  for side in [-1.0, 1.0] {
    pen.begin_path()
    pen.move_to(side * pot_radius, rim_y)
    pen.bezier_curve_to(
      side * (pot_radius + 52.0),
      rim_y - 4.0,
      side * (pot_radius + 52.0),
      rim_y + 62.0,
      side * (pot_radius + 5.0),
      rim_y + 62.0,
    )
    pen.stroke()
  }

  pen.fill_style = gradient(pen, Point { x: -pot_radius }, Point { x: pot_radius }, copper)
  fill_rounded(pen, -pot_radius - 9.0, rim_y - 7.0, 2.0 * pot_radius + 18.0, 13.0, 6.0)
}

// Bubbles rise through warm syrup, and steam comes off it. `simmer` runs from 0 to 1.
pub fn draw_simmer(pen: Pen, simmer: F64, seconds: F64) {
  if simmer <= 0.0 { return }
  pen.stroke_style = hsl(30.0, 100.0, 90.0, 0.55 * simmer)
  pen.line_width = 1.2
  for i in 0..34 {
    rise = fraction(seconds * (0.3 + 0.35 * scatter(i)) + scatter(i, 1.0))
    x = (scatter(i, 2.0) * 2.0 - 1.0) * (pot_radius - 22.0) + 4.0 * (rise * 14.0).sin()
    trace_circle(
      pen,
      Point { x, y: floor_y - 6.0 + (surface_y + 14.0 - floor_y) * rise },
      1.0 + 4.5 * rise * scatter(i, 3.0),
    )
    pen.stroke()
  }

  for i in 0..7 {
    rise = fraction(seconds * 0.22 + scatter(i, 4.0))
    x = F64(i - 3) * 36.0 + 18.0 * (rise * 5.0 + F64(i)).sin()
    draw_glow(
      pen,
      Point { x, y: rim_y - 170.0 * rise },
      34.0 + 50.0 * rise,
      20.0,
      0.6 * simmer * rise * (1.0 - rise),
    )
  }
}

// `heat` runs from 0 at the coldest to 1 at the hottest.
pub fn draw_stove(pen: Pen, heat: F64, seconds: F64) {
  base = counter_y - 14.0
  draw_glow(pen, Point { y: base - 10.0 }, 190.0, 26.0, 0.5 * heat * heat)
  for i in -5..=5 {
    flicker = 1.0 + 0.16 * (seconds * 13.0 + tau * scatter(i)).sin()
    draw_flame(pen, Point { x: F64(i) * 17.0, y: base }, (4.0 + 27.0 * heat * heat) * flicker)
  }

  pen.fill_style =
    gradient(pen, Point { y: floor_y }, Point { y: counter_y }, ["#5b5166", "#221b2b"])
  fill_rounded(pen, -102.0, base, 204.0, 14.0, 4.0)
  for x in [-124.0, 114.0] {
    fill_rounded(pen, x, floor_y + 3.0, 10.0, counter_y - floor_y - 3.0, 2.0)
  }

  fill_rounded(pen, -138.0, floor_y + 2.0, 276.0, 6.0, 3.0)
}

fn draw_flame(pen: Pen, foot: Point, height: F64) {
  tip = foot - Point { y: height }
  pen.fill_style = gradient(pen, foot, foot - Point { y: 30.0 }, ["#5aa9ff", "#ffb347", "#ffe9a8"])
  pen.begin_path()
  pen.move_to(tip.x, tip.y)
  pen.bezier_curve_to(foot.x + 12.0, foot.y + 2.0, foot.x - 12.0, foot.y + 2.0, tip.x, tip.y)
  pen.fill()
}
