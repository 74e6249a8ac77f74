// Turns the browser's frames into the game's ticks, unless the game is paused.
import ./cues
import ./grips
import ./market
import ./rules/batch { tick_seconds }
import ./stove

pub var is_paused = false

// Time that has passed, but hasn't yet made a whole tick. It has to outlast a pause, or the
// forecast would creep ahead of the stove.
var seconds_owed = 0.0

// Whatever is held when a dialog opens is let go, so that no dip goes on after it.
pub fn pause() {
  @is_paused = true
  grips.let_go_of_all()
}

pub fn resume() { @is_paused = false }

task follow_frames {
  run while not @is_paused

  var last_frame = await Window.next_frame()
  loop {
    now = await Window.next_frame()

    // A hidden tab gets no frames, so a long gap counts as a short one.
    seconds = min(now - last_frame, 250.0) / 1000.0
    last_frame = now
    @seconds_owed += seconds
    while @seconds_owed >= tick_seconds and not market.is_closing_time {
      @seconds_owed -= tick_seconds
      tick()
    }

    stove.advance_motion(seconds)
  }
}

fn tick() {
  before = cues.snapshot()
  fallen = stove.tick(grips.is_held_down)
  market.tick()
  cues.play_tick(before, fallen)
}
