// The pieces that have fallen, as they sink and lie at the bottom of the pot.
import ../rules/gem { Gem }
import ../rules/point { Point }
import ./layout { floor_y, pot_radius, site_size, surface_y }

// The gem's corners are measured from its middle, and `position` is where that is in the scene.
pub data Shard {
  gem: Gem,
  grains_left: Int,
  position: Point,
  drift: F64,
  is_snapped: Bool,
  speed: F64 = 0.0,
  angle: F64 = 0.0,
}

// A shard's area shrinks with its grains.
pub fn Shard.scale(self) -> F64 { site_size * (F64(@grains_left) / F64(@gem.size)).sqrt() }

pub type Heap { pub readonly shards: List<Shard> = [] }

pub fn Heap.new() -> Heap { Heap {} }

pub fn Heap.grains(self) -> Int { @shards.sum(shard => shard.grains_left) }

// Adds a gem that has come off a string whose top is at this height.
pub fn Heap.add(edit self, gem: Gem, string_top: F64, is_snapped: Bool) {
  center = gem.center()
  @shards.push(Shard {
    gem: Gem { size: gem.size, corners: gem.corners.map(corner => corner - center) },
    grains_left: gem.size,
    position: center * site_size + Point { y: string_top },
    drift: center.x * 3.0 + (center.y * 7.0).sin() * 36.0,
    is_snapped,
  })
}

// Melts the oldest shards first, until the heap has just this many grains.
pub fn Heap.melt_to(edit self, grains: Int) {
  var excess = @grains() - grains
  for edit shard in @shards {
    melted = min(excess, shard.grains_left)
    shard.grains_left -= melted
    excess -= melted
  }

  @shards.retain(shard => shard.grains_left > 0)
}

pub fn Heap.sink(edit self, seconds: F64) {
  for edit shard in @shards {
    radius = shard.gem.radius() * shard.scale()
    resting_y = floor_y - 3.0 - radius * 0.85
    if shard.position.y >= resting_y { continue }

    room = max(pot_radius - 22.0 - radius, 0.0)
    if shard.is_snapped and shard.position.y < surface_y {
      // It tumbles freely until the syrup slows it.
      shard.speed += 1100.0 * seconds
      shard.angle += (if shard.drift < 0.0 { -7.0 } else { 7.0 }) * seconds
    } else {
      shard.speed = min(shard.speed + 420.0 * seconds, 110.0 + 6.0 * radius)
    }

    shard.position.x = (shard.position.x + shard.drift * seconds).clamp(-room, room)
    shard.position.y = min(shard.position.y + shard.speed * seconds, resting_y)
    if resting_y - shard.position.y > 2.0 { shard.angle += shard.drift * seconds / 40.0 }
  }
}
