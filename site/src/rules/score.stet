// How a day's takings are rated, and the best so far.
import json { Json }
import ./customer { DayNumber }

pub table Medal | label: Str | least: Int {
  bronze        | "Bronze"   | 250
  silver        | "Silver"   | 400
  gold          | "Gold"     | 550
}

pub fn medal_for(takings: Int) -> Medal? {
  claim (result is none) == (takings < 250)
  claim (result == some(:bronze)) == (250 <= takings < 400)
  claim (result == some(:gold)) == (takings >= 550)

  Medal.all.last_where(medal => takings >= medal.least)
}

test medal_for {
  0   => none
  249 => none
  250 => :bronze
  399 => :bronze
  400 => :silver
  549 => :silver
  550 => :gold
}

pub data Score { day: DayNumber, takings: Int }
Score is Json

// A tie leaves the best with the day that got there first.
pub fn better_of(best: Score?, latest: Score) -> Score {
  claim result == if best is some(held) and held.takings >= latest.takings { held } else { latest }

  // The best never goes down.
  claim result.takings >= latest.takings and result.takings >= (best?.takings else latest.takings)

  held = best else return latest
  if latest.takings > held.takings { latest } else { held }
}

test "only a higher sum replaces the best" {
  best = better_of(none, Score { day: 42, takings: 400 })
  expect better_of(best, Score { day: 7, takings: 400 }) == Score { day: 42, takings: 400 }
  expect better_of(best, Score { day: 9, takings: 410 }) == Score { day: 9, takings: 410 }
}
