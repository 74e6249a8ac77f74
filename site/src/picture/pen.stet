// Small helpers for drawing on a canvas.
import browser
import math { tau }
import ../rules/point { Point }

pub type Pen = CanvasRenderingContext2D

// Gives the canvas a pixel for each of the screen's, and returns its size in CSS pixels, which is
// what the pen then draws in.
pub fn clear_to_fit(pen: Pen) -> Point {
  canvas = pen.canvas
  size = Point { x: F64(canvas.client_width), y: F64(canvas.client_height) }
  ratio = min(window.device_pixel_ratio, 2.0)
  (width, height) = (pixels(size.x * ratio), pixels(size.y * ratio))
  if canvas.width != width or canvas.height != height {
    canvas.width = width
    canvas.height = height
  }

  pen.set_transform(ratio, 0, 0, ratio, 0, 0)
  pen.clear_rect(0, 0, size.x, size.y)
  size
}

// For a picture that isn't painted in every frame. A canvas is wiped when the browser resets its
// graphics, as well as when its size changes.
pub fn keep_painted(canvas: HTMLCanvasElement, paint: later nonblocking fn(Pen)) {
  pen = canvas.get_context("2d") else return
  ResizeObserver(_ => paint(pen)).observe(canvas)
  canvas.on_contextrestored(_ => paint(pen))
}

fn pixels(length: F64) -> Int { length.round().to_int_clamped(1, 8192) }

pub fn hsl(hue: F64, saturation: F64, lightness: F64, alpha: F64 = 1.0) -> Text {
  "hsl({hue.round()} {saturation.round()}% {lightness.round()}% / {(alpha * 100.0).round()}%)"
}

pub fn trace_polygon(pen: Pen, corners: [Point]) {
  pen.begin_path()
  for corner in corners { pen.line_to(corner.x, corner.y) }
  pen.close_path()
}

pub fn draw_line(pen: Pen, from: Point, to: Point, color: Str, width: F64) {
  pen.stroke_style = color
  pen.line_width = width
  pen.begin_path()
  pen.move_to(from.x, from.y)
  pen.line_to(to.x, to.y)
  pen.stroke()
}

pub fn trace_circle(pen: Pen, center: Point, radius: F64) {
  pen.begin_path()
  pen.arc(center.x, center.y, radius, 0, tau)
}

pub fn fill_rounded(pen: Pen, x: F64, y: F64, width: F64, height: F64, radius: F64) {
  pen.begin_path()
  pen.round_rect(x, y, width, height, radius)
  pen.fill()
}

// A gradient whose colors are evenly spaced.
pub fn gradient(pen: Pen, from: Point, to: Point, colors: [Str]) -> CanvasGradient {
  blend = pen.create_linear_gradient(from.x, from.y, to.x, to.y)
  for i, color in colors { blend.add_color_stop(F64(i) / F64(colors.size - 1), color) }
  blend
}

// A soft round light.
pub fn draw_glow(pen: Pen, center: Point, radius: F64, hue: F64, strength: F64) {
  light = pen.create_radial_gradient(center.x, center.y, 0, center.x, center.y, radius)
  light.add_color_stop(0, hsl(hue, 95.0, 68.0, strength))
  light.add_color_stop(0.5, hsl(hue, 95.0, 62.0, strength * 0.3))
  light.add_color_stop(1, hsl(hue, 95.0, 60.0, 0.0))
  pen.fill_style = light
  pen.fill_rect(center.x - radius, center.y - radius, radius * 2.0, radius * 2.0)
}

pub fn fraction(number: F64) -> F64 { number - number.floor() }

// A number from 0 to 1 that looks random, and is the same in every frame.
pub fn scatter(index: Int, salt: F64 = 0.0) -> F64 {
  fraction((F64(index) * 12.9898 + salt * 78.233).sin() * 43758.5453)
}
