// The market day, if there is one, and what it makes of the string on the stove.
import ./rules/customer { DayNumber, Line }
import ./rules/day { Day }
import ./rules/score { Score }
import ./rules/stick { Stick }
import ./saved
import ./stove

pub var day: Day? = none

pub live is_closing_time = @day?.is_over() else false

// The lines whose customers would buy the string as it is.
pub live buyers =
  Line.all.filter(line => { @day?.can_sell(line, stove.string, stove.texture) else false })

// The day, once it has had its first press.
pub fn day_under_way() -> Day? {
  if @day is some(day) and day.has_started { day } else { none }
}

// The string that's on the stove is the day's first.
pub fn open_day(number: DayNumber) { @day = Day(number, stove.string) }

// Any candy goes on the shelf unsold, so the caller has to take its string off the stove.
pub fn end_day() {
  @day = none
  if stove.has_candy {
    saved.add_stick(Stick.of(stove.batch, none, stove.job.flavor(), Clock.now()))
  }
}

// Returns whether that line's customer bought the string. If so it's on the shelf, and the caller
// has to take it off the stove.
pub fn sell(line: Line) -> Bool {
  edit today = @day else return false
  sale = today.sell(line, stove.string, stove.texture, stove.batch.worst_drop) else return false
  score = Score { day: today.number, takings: today.takings() }
  saved.add_stick(Stick.sold(stove.batch, score.day, sale, Clock.now()))
  saved.record_score(score)
  true
}

pub fn start_clocks() {
  if edit @day is some(day) { day.start_clocks() }
}

pub fn tick() {
  if edit @day is some(day) { day.tick() }
}
