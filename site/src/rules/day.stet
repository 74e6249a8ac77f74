// A market day: its clock, who's waiting, and what has been sold.
import ./batch { ticks_a_second }
import ./customer { Customer, DayNumber, Line, customer_at, is_wanted_by }
import ./texture { Texture }

pub const day_ticks = 4 * 60 * ticks_a_second

// Strings are numbered in the order that they're first hung, and keep their number through an Undo.
pub type StringId = Int

pub data Sale { string: StringId, customer: Customer, coins: Int }

// The front of a line: how many have stood there before, and how long this one will go on waiting.
pub data Turn { place: Int, ticks_left: Int }

fn turn_at(number: DayNumber, line: Line, place: Int) -> Turn {
  Turn { place, ticks_left: customer_at(number, line, place).patience() * ticks_a_second }
}

pub type Day {
  pub readonly number: DayNumber,
  pub readonly first_string: StringId,
  pub readonly has_started: Bool = false,
  pub readonly ticks_left: Int where 0 <= it <= day_ticks = day_ticks,
  pub readonly sales: List<Sale> = [],
  // The customers whose time ran out.
  pub readonly unserved: Int = 0,
  turns: [Turn; 3],
}
  // A stick is sold once at most, and only on the day that its string was hung.
  claim every later in 0..@sales.size {
    every earlier in 0..later { @sales[earlier].string != @sales[later].string }
  }
  claim every sale in @sales { sale.string >= @first_string }
  // Nobody waits at zero, and everyone who has gone was either served or counted as unserved.
  claim every turn in @turns { turn.ticks_left > 0 }
  claim @turns[0].place + @turns[1].place + @turns[2].place == @sales.size + @unserved

pub fn Day.new(number: DayNumber, first_string: StringId) -> Day {
  claim result.number == number and result.first_string == first_string
  claim not result.has_started and result.ticks_left == 240 * ticks_a_second
  claim result.sales.is_empty() and result.unserved == 0
  claim every line: Line { result.has_just_called(line, 0) }

  turns = [turn_at(number, :first, 0), turn_at(number, :second, 0), turn_at(number, :third, 0)]
  Day { number, first_string, turns }
}

pub fn Day.turn(self, line: Line) -> Turn { @turns[Int(line)] }
pub fn Day.customer(self, line: Line) -> Customer { customer_at(@number, line, @turn(line).place) }

// Whether the customer at this place is at the front of their line, with all of their wait to come.
pub spec fn Day.has_just_called(self, line: Line, place: Int) -> Bool {
  @turn(line).place == place
    and @turn(line).ticks_left == (@customer(line).order.par + 30) * ticks_a_second
}

pub fn Day.is_over(self) -> Bool { @ticks_left == 0 }
pub fn Day.takings(self) -> Int { @sales.sum(sale => sale.coins) }

// Any other job ends the day, so every string from its first on is its own.
pub fn Day.has_hung(self, string: StringId) -> Bool { string >= @first_string }

pub fn Day.start_clocks(edit self) {
  claim identical(self, Day { ..old self, has_started: true })

  @has_started = true
}

pub fn Day.tick(edit self) {
  spec is_running = old @has_started and old @ticks_left > 0
  claim if not is_running { identical(self, old self) }
  claim if is_running {
    @ticks_left == old @ticks_left - 1 and every line: Line {
      if (old self).turn(line).ticks_left == 1 {
        @has_just_called(line, (old self).turn(line).place + 1)
      } else {
        @turn(line).place == (old self).turn(line).place
          and @turn(line).ticks_left == (old self).turn(line).ticks_left - 1
      }
    }
  }

  claim (@number, @first_string, @has_started, @sales)
    == old (@number, @first_string, @has_started, @sales)

  if not @has_started or @is_over() { return }
  @ticks_left -= 1
  for line in Line.all {
    turn = @turn(line)
    if turn.ticks_left > 1 {
      @turns[Int(line)].ticks_left -= 1
    } else {
      @turns[Int(line)] = turn_at(@number, line, turn.place + 1)
      @unserved += 1
    }
  }
}

pub fn Day.can_sell(self, line: Line, string: StringId, texture: Texture) -> Bool {
  claim result
    == (@ticks_left > 0
      and string >= @first_string
      and (every sale in @sales { sale.string != string })
      and is_wanted_by(@customer(line), texture))

  not @is_over()
    and @has_hung(string)
    and not @sales.any(sale => sale.string == string)
    and @customer(line).would_buy(texture)
}

pub fn Day.sell(
  edit self,
  line: Line,
  string: StringId,
  texture: Texture,
  worst_drop: Int,
) -> Sale? {
  claim (result is not none) == (old self).can_sell(line, string, texture)
  claim if result is none { identical(self, old self) }

  // The customer who was waiting buys it, and the takings rise by just what they pay.
  claim if result is some(sale) {
    sale.string == string
      and sale.customer == (old self).customer(line)
      and sale.coins == sale.customer.payment(worst_drop)
      and @sales == old @sales + [sale]
      and @takings() == (old self).takings() + sale.coins
      and @has_just_called(line, (old self).turn(line).place + 1)
  }

  // Nobody else loses their place or any time.
  claim every other: Line { other == line or @turn(other) == (old self).turn(other) }
  claim (@number, @first_string, @has_started, @ticks_left, @unserved)
    == old (@number, @first_string, @has_started, @ticks_left, @unserved)

  if not @can_sell(line, string, texture) { return none }
  customer = @customer(line)
  sale = Sale { string, customer, coins: customer.payment(worst_drop) }
  @turns[Int(line)] = turn_at(@number, line, @turn(line).place + 1)
  @sales.push(sale)
  sale
}
