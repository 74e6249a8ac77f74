// Puts together all that moves in the kitchen.
import browser
import ../rules/batch { Batch }
import ../rules/heat
import ../rules/point { Point }
import ./candy
import ./grains
import ./layout
import ./motion { Motion, puff_seconds }
import ./pen { Pen, draw_glow, hsl, trace_circle }
import ./pot
import ./room

// How the candy should be drawn.
pub data Look { hue: F64, shows_grains: Bool }

pub fn draw_scene(pen: Pen, batch: Batch, motion: Motion, look: Look) {
  _ = room.frame_scene(pen)
  seconds = motion.seconds
  excess = batch.temperature() - batch.balance()
  swell = 0.8 + 2.6 * motion.stir
  pot.draw_stove(pen, heat.share_of_scale(batch.temperature()), seconds)
  pot.draw_syrup(pen, excess, swell, seconds)
  pot.draw_simmer(pen, min(excess / 12.0, 1.0), seconds)
  draw_heap(pen, motion, look.hue)
  draw_hanging(pen, batch, motion, look)
  draw_puffs(pen, motion)
  pot.draw_glass(pen, excess, swell, seconds)
  room.draw_spool(pen, motion.depth)
}

fn draw_hanging(pen: Pen, batch: Batch, motion: Motion, look: Look) {
  drop = layout.string_top(motion.depth) - layout.rail_y

  // The string sways after it has moved, and shivers when it's about to lose its grip.
  sway = (0.6 + 3.5 * motion.stir) * (motion.seconds * 4.0).sin()
  shiver = if batch.should_lift() { 1.6 * (motion.seconds * 55.0).sin() } else { 0.0 }
  pen.save()
  pen.translate(0, layout.rail_y)
  pen.rotate((sway + shiver) / (drop + 120.0))
  pen.translate(0, drop)
  pen.scale(layout.site_size, layout.site_size)
  draw_glow(
    pen,
    Point { y: 46.0 },
    66.0,
    look.hue,
    min(F64(batch.sugar.on_string()) / 5000.0, 0.34),
  )
  candy.draw_string(pen, -drop / layout.site_size, batch.string_heat_share())
  if look.shows_grains {
    grains.draw_grains(pen, batch, look.hue)
  } else {
    gems = motion.gems()
    candy.draw_gems(pen, gems, look.hue, motion.seconds)
    candy.draw_glints(pen, gems, motion.seconds)
  }

  pen.restore()
}

fn draw_heap(pen: Pen, motion: Motion, hue: F64) {
  for shard in motion.heap.shards {
    pen.save()
    pen.translate(shard.position.x, shard.position.y)
    pen.rotate(shard.angle)
    pen.scale(shard.scale(), shard.scale())
    candy.draw_gem(pen, shard.gem, hue, Point.at_angle(-2.2 - shard.angle))
    pen.restore()
  }
}

fn draw_puffs(pen: Pen, motion: Motion) {
  pen.line_width = 1.2
  for puff in motion.puffs {
    progress = puff.age / puff_seconds
    pen.stroke_style = hsl(40.0, 100.0, 92.0, 0.8 * (1.0 - progress))
    trace_circle(pen, puff.position - Point { y: 16.0 * progress }, 2.0 + 6.0 * progress)
    pen.stroke()
  }
}
