// Puts the whole kitchen together.
import browser
import ../rules/batch { Batch, soak_limit, tick_seconds }
import ../rules/heat
import ./candy
import ./layout
import ./pen { Pen, clear_to_fit }
import ./pot
import ./room

pub fn draw_scene(pen: Pen, batch: Batch, hue: F64) {
  size = clear_to_fit(pen)
  scale = min(size.x / layout.width, size.y / layout.height)
  if scale <= 0.0 { return }
  pen.translate(size.x / 2.0, size.y - layout.height * scale)
  pen.scale(scale, scale)

  reach = size.x / scale / 2.0
  seconds = F64(batch.clock) * tick_seconds
  warmth = (batch.temperature() - heat.coldest) / (heat.hottest - heat.coldest)
  excess = batch.temperature() - batch.balance()
  room.draw_room(pen, reach)
  pot.draw_stove(pen, warmth, seconds)
  pot.draw_syrup(pen, excess, 0.8, seconds)
  pot.draw_simmer(pen, min(excess / 12.0, 1.0), seconds)
  draw_hanging(pen, batch, hue, seconds)
  pot.draw_glass(pen, excess, 0.8, seconds)
  room.draw_rail(pen, reach, F64(batch.depth))
}

fn draw_hanging(pen: Pen, batch: Batch, hue: F64, seconds: F64) {
  top = layout.string_top(F64(batch.depth))
  pen.save()
  pen.translate(0, top)
  pen.scale(layout.site_size, layout.site_size)
  candy.draw_string(
    pen,
    (layout.rail_y - top) / layout.site_size,
    F64(batch.soak) / F64(soak_limit),
  )
  gems = batch.gems()
  candy.draw_gems(pen, gems, hue, seconds)
  candy.draw_glints(pen, gems, seconds)
  pen.restore()
}
