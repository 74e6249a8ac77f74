// How a day's takings are rated.

pub table Medal | label: Str | least: Int {
  bronze        | "Bronze"   | 250
  silver        | "Silver"   | 400
  gold          | "Gold"     | 550
}

pub fn medal_for(takings: Int) -> Medal? {
  claim (result is none) == (takings < 250)
  claim (result == some(:bronze)) == (250 <= takings < 400)
  claim (result == some(:gold)) == (takings >= 550)

  Medal.all.last_where(medal => takings >= medal.least)
}

test medal_for {
  0   => none
  249 => none
  250 => :bronze
  399 => :bronze
  400 => :silver
  549 => :silver
  550 => :gold
}
