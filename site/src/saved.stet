// What's kept in the browser between visits.
import json { Json }
import page
import storage
import ./rules/progress { Progress }
import ./rules/score { Score, better_of }
import ./rules/stick { Stick }

pub data Settings { has_sound: Bool = true, shows_grains: Bool = false }
Settings is Json

live saved_settings = storage.slot("settings", Settings {})
live saved_progress = storage.slot("progress", Progress {})
live saved_sticks = storage.records<Stick>("sticks")

// This area outlasts a crash, as the sticks do.
live saved_best = storage.slot<Score?>("best", none, area: :unsent)

pub live settings = @saved_settings.value
pub live progress = @saved_progress.value
pub live best = @saved_best.value

// Each stick comes with its key, and the newest is first.
pub live sticks =
  @saved_sticks.all.map((key, stick) => (key, stick)).sorted_by(((_, stick)) => -stick.made_at.ms())

// Stars are kept apart from their stick, so that eating it doesn't lose them.
pub fn add_stick(stick: Stick) {
  @saved_sticks.set(page.uuid(), stick)
  record_stars(stick)
}

fn record_stars(stick: Stick) {
  if stick.order is some(order) { @saved_progress.change(it => it.record(order, stick.stars)) }
}

// A stick outlasts a crash, or storage that's full for a while, and the save of its stars may not.
live unrecorded = @saved_sticks.all.values()
  .filter(stick => stick.order is some(order) and @progress.stars_of(order) < stick.stars)

task recover_stars {
  run while not @unrecorded.is_empty()

  for stick in copy @unrecorded { record_stars(stick) }
}

pub fn record_score(score: Score) { @saved_best.change(it => it = better_of(it, score)) }

pub fn remove_stick(key: Str) { @saved_sticks.remove(key) }
pub fn restore_stick(key: Str, stick: Stick) { @saved_sticks.set(key, stick) }

pub fn toggle_sound() {
  @saved_settings.change(it => it.has_sound = not it.has_sound)
}

pub fn toggle_grains() {
  @saved_settings.change(it => it.shows_grains = not it.shows_grains)
}
