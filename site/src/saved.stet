// What's kept in the browser between visits.
import json { Json }
import page
import storage
import ./rules/progress { Progress, Rating }
import ./rules/score { Score, better_of }
import ./rules/stick { Stick }

pub data Settings { has_sound: Bool = true, shows_grains: Bool = false }
Settings is Json

live saved_settings = storage.slot("settings", Settings {})
live saved_sticks = storage.records<Stick>("sticks")

// Stars are saved twice. The slot is there as the page opens, but a crash can undo its latest
// saves. The records outlast a crash, but take a moment to read.
live saved_progress = storage.slot("progress", Progress {})
live saved_ratings = storage.records<Rating>("ratings")

// This area outlasts a crash, as the sticks do.
live saved_best_takings = storage.slot<Score?>("best", none, area: :unsent)

pub live settings = @saved_settings.value
pub live best_takings = @saved_best_takings.value
pub live is_loading = @saved_sticks.is_loading or @saved_ratings.is_loading

live ratings_on_shelf = @saved_sticks.all.values()
  .filter_map(stick => stick.order.map(order => Rating { order, stars: stick.stars }))

pub live progress = @saved_progress.value.raised_to(@saved_ratings.all.values() + @ratings_on_shelf)

// Each stick comes with its key, and the newest is first.
pub live sticks =
  @saved_sticks.all.map((key, stick) => (key, stick)).sorted_by(((_, stick)) => -stick.made_at.ms())

// Stars are kept apart from their stick, so that eating it doesn't lose them.
pub fn add_stick(stick: Stick) {
  @saved_sticks.set(page.uuid(), stick)
  save_stars()
}

// Stars that are found in just one place, as after a crash, are copied to the others.
task recover_stars {
  run while not @saved_ratings.is_loading
  restart on @progress

  save_stars()
}

fn save_stars() {
  for order, stars in copy @progress.stars {
    if stars == 0 { continue }
    if @saved_progress.value.stars_of(order) < stars {
      @saved_progress.change(it => it.record(order, stars))
    }

    // Each rating has a key of its own, so that no tab can write a worse one over a better.
    key = "{order.name}-{stars}"

    // A record is in `all` even if its save failed, so after a failure it's saved again anyway.
    if @saved_ratings.has_failed or not @saved_ratings.all.has(key) {
      @saved_ratings.set(key, Rating { order, stars })
    }
  }
}

pub fn record_score(score: Score) { @saved_best_takings.change(it => it = better_of(it, score)) }

// If storage was full when its stars were earned, the stick may be their only copy.
pub fn remove_stick(key: Str) {
  save_stars()
  @saved_sticks.remove(key)
}

pub fn restore_stick(key: Str, stick: Stick) { @saved_sticks.set(key, stick) }

pub fn toggle_sound() {
  @saved_settings.change(it => it.has_sound = not it.has_sound)
}

pub fn toggle_grains() {
  @saved_settings.change(it => it.shows_grains = not it.shows_grains)
}
