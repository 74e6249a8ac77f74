// The batch moves in ticks and whole grains. This follows it smoothly, for the eye's sake, and has
// no effect on the game.
import ../rules/batch { Batch, rows_a_second, tick_seconds }
import ../rules/crystal { Crystal }
import ../rules/gem { Gem }
import ../rules/point { Point }
import ../rules/sugar { CrystalId }
import ./heap { Heap }
import ./layout

pub const puff_seconds = 0.6

// A ring that marks where a crystal has just melted away.
pub data Puff { position: Point, age: F64 = 0.0 }

type Growth { shown: Gem, actual: Gem }

pub type Motion {
  pub readonly seconds: F64,
  pub readonly depth: F64 = 0.0,
  // How stirred up the syrup and the string are, from 0 to 1.
  pub readonly stir: F64 = 0.0,
  pub readonly heap: Heap = Heap(),
  pub readonly puffs: List<Puff> = [],
  growths: Map<CrystalId, Growth> = Map(),
}

// The heap has whatever earlier strings left at the bottom of the batch's pot.
pub fn Motion.new(batch: Batch, take heap: Heap = Heap()) -> Motion {
  var motion = Motion { seconds: F64(batch.clock) * tick_seconds, heap }
  motion.follow(batch, [])
  motion
}

pub fn Motion.gems(self) -> List<Gem> { @growths.map((_, growth) => growth.shown) }

// Takes in what a tick or a snap did.
pub fn Motion.follow(edit self, batch: Batch, fallen: [Crystal], is_snap: Bool = false) {
  top = layout.string_top(@depth)
  for piece in fallen { @heap.add(batch.gem_of(piece), top, is_snap) }
  @heap.melt_to(batch.sugar.fallen)

  var growths = Map<CrystalId, Growth>()
  for crystal in batch.crystals {
    actual = batch.gem_of(crystal)
    shown = @growths.get(crystal.id)?.shown else speck_of(actual)
    growths[crystal.id] = Growth { shown, actual }
  }

  for id, growth in @growths {
    if growths.has(id) or fallen.any(piece => piece.id == id) { continue }
    @puffs.push(Puff { position: growth.shown.center() * layout.site_size + Point { y: top } })
  }

  @growths = growths
}

fn speck_of(gem: Gem) -> Gem {
  Gem { size: gem.size, corners: gem.corners.map(_ => gem.center()) }
}

pub fn Motion.advance(edit self, batch: Batch, seconds: F64) {
  @seconds += seconds
  step = (F64(batch.depth) - @depth).clamp(-rows_a_second * seconds, rows_a_second * seconds)
  @depth += step
  @stir = min(@stir * (-1.5 * seconds).exp() + step.abs() / 90.0, 1.0)
  @heap.sink(seconds)
  for edit puff in @puffs { puff.age += seconds }
  @puffs.retain(puff => puff.age < puff_seconds)

  share = 1.0 - (-9.0 * seconds).exp()
  for _, edit growth in @growths {
    corners = List.filled_by(
      growth.actual.corners.size,
      i => growth.shown.corners[i].toward(growth.actual.corners[i], share),
    )
    growth.shown = Gem { size: growth.actual.size, corners }
  }
}
