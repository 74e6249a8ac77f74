// The string as the rules see it: a square for each grain, and a bright mark on each exposed face.
// The pen's unit here is one site of the grid.
import browser
import ../rules/batch { Batch }
import ../rules/grid { neighbors }
import ../rules/habit { center_of }
import ./pen { Pen, hsl, scatter }

pub fn draw_grains(pen: Pen, batch: Batch, hue: F64) {
  for crystal in batch.crystals {
    pen.fill_style =
      hsl(hue + 70.0 * (scatter(crystal.id) - 0.5), 85.0, 42.0 + 30.0 * scatter(crystal.id, 1.0))
    pen.begin_path()
    for site in crystal.sites {
      center = center_of(site)
      pen.rect(center.x - 0.45, center.y - 0.45, 0.9, 0.9)
    }

    pen.fill()
  }

  draw_exposed_faces(pen, batch)
}

fn draw_exposed_faces(pen: Pen, batch: Batch) {
  wet = batch.sugar.wet_sites(batch.waterline())
  pen.begin_path()
  for crystal in batch.crystals {
    for site in crystal.sites {
      for beside in neighbors(site) {
        if not wet[beside] { continue }
        outward = center_of(beside) - center_of(site)
        middle = center_of(site) + outward * 0.6
        pen.move_to(middle.x - outward.y / 2.0, middle.y - outward.x / 2.0)
        pen.line_to(middle.x + outward.y / 2.0, middle.y + outward.x / 2.0)
      }
    }
  }

  pen.stroke_style = "#fff"
  pen.line_width = 0.45
  pen.stroke()
}
