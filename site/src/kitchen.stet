// The moves that change or replace the string, which keep the stove and the market in step. One
// that returns a `Work` has taken that candy off the stove, and its caller may offer an Undo.
import router
import ./cues
import ./game_loop
import ./grips
import ./market
import ./rules/customer { DayNumber, Line, flavor_on }
import ./rules/progress { Job }
import ./saved
import ./sound
import ./stove { Work }

pub live can_snap = not game_loop.is_paused and stove.batch.can_snap()

// What's on the stove isn't saved, and nor is the day.
task ask_before_leaving {
  run while stove.has_candy or market.day_under_way() is not none

  await router.ask_before_leaving("Leave, and lose what's on the stove?")
}

// Stars that a crash took come back a moment after the page opens, and the job may then be wrong.
task open_on_first_open_order {
  await until not saved.is_loading

  if not grips.is_held_down { stove.correct_first_job(saved.progress.next_job()) }
}

// This ends any day.
pub fn change_job(job: Job) -> Work? {
  taken_off = leave_job()
  stove.hang_over_clean_pot(job)
  taken_off
}

// During a day the job is free play in its flavor, which is all that's left of it afterward.
pub fn change_to_market(number: DayNumber) -> Work? {
  taken_off = change_job(:free(flavor_on(number)))
  market.open_day(number)
  taken_off
}

// Hangs a new string for the same job. One pot lasts a whole market day.
pub fn replace_string() -> Work? {
  taken_off = stove.work_to_keep()
  if market.day is none { stove.hang_over_clean_pot(stove.job) } else { stove.hang_over_same_pot() }
  taken_off
}

// Puts back a string that was taken off. That ends any day that it wasn't hung in.
pub fn undo(work: Work) -> Work? {
  is_from_today = market.day?.has_hung(work.string) else false
  taken_off = if is_from_today { stove.work_to_keep() } else { leave_job() }
  stove.put_back(work)
  taken_off
}

// A day's candy goes on the shelf as it ends, so it mustn't be kept for an Undo too.
fn leave_job() -> Work? {
  if market.day is none { return stove.work_to_keep() }
  market.end_day()
  none
}

// Does nothing unless that line's customer would buy the string.
pub fn sell(line: Line) {
  if not market.sell(line) { return }
  sound.till()
  stove.hang_over_same_pot()
}

pub fn snap() {
  if not @can_snap { return }
  before = cues.snapshot()
  stove.snap()
  cues.play_snap(before)
}
