// A stick of candy by itself, on a ticket or a shelf.
import browser
import ../rules/gem { Gem }
import ../rules/point { Point }
import ./candy
import ./pen { Pen, clear_to_fit, draw_glow }

// The part of the grid that's shown, in sites. All sticks share it, so their sizes can be compared.
const frame = Point { x: 74.0, y: 123.0 }
const headroom = 11.0

pub fn draw_portrait(pen: Pen, gems: [Gem], hue: F64, seconds: F64) {
  size = clear_to_fit(pen)
  scale = min(size.x / frame.x, size.y / frame.y)
  pen.translate(size.x / 2.0, 0)
  pen.scale(scale, scale)
  pen.translate(0, headroom)
  draw_glow(pen, Point { y: 46.0 }, frame.x / 2.0, hue, 0.25)
  candy.draw_string(pen, -headroom)
  candy.draw_gems(pen, gems, hue, seconds)
  candy.draw_glints(pen, gems, seconds)
}

// Keeps a portrait sparkling for as long as its canvas is on the page.
pub fn sparkle(canvas: HTMLCanvasElement, gems: List<Gem>, hue: F64) {
  pen = canvas.get_context("2d") else return
  loop {
    now = await Window.next_frame()
    draw_portrait(pen, gems, hue, now / 1000.0)
  }
}
