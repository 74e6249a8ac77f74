// Chooses the sounds for a tick or a snap, by what it has changed.
import ./market
import ./rules/crystal { Crystal }
import ./rules/customer { Line }
import ./rules/texture { is_tiny }
import ./sound
import ./stove

pub type Snapshot {
  is_dipped: Bool,
  should_lift: Bool,
  is_filled: Bool,
  seeded: Int,
  crystals: Int,
  buyers: List<Line>,
}

pub fn snapshot() -> Snapshot {
  Snapshot {
    is_dipped: stove.batch.is_dipped(),
    should_lift: stove.batch.should_lift(),
    is_filled: stove.is_filled,
    seeded: stove.batch.sugar.seeded,
    crystals: stove.batch.crystals.size,
    buyers: market.buyers,
  }
}

pub fn play_tick(before: Snapshot, fallen: [Crystal]) {
  now = snapshot()
  if now.is_dipped and not before.is_dipped { sound.splash() }
  if now.should_lift and not before.should_lift { sound.warn() }
  ring_if_newly_wanted(before, now)
  if now.seeded > before.seeded { sound.chime(before.seeded) }
  if now.crystals < before.crystals { sound.fizz() }
  for piece in fallen {
    if not is_tiny(piece.size()) { sound.plunk(piece.size()) }
  }
}

pub fn play_snap(before: Snapshot) {
  sound.crack()
  ring_if_newly_wanted(before, snapshot())
}

fn ring_if_newly_wanted(before: Snapshot, now: Snapshot) {
  if now.is_filled and not before.is_filled { sound.bell() }
  if now.buyers.any(line => not before.buyers.has(line)) { sound.bell() }
}
