// The market stall, which stands in the ticket's place for a day.
import ./kitchen
import ./rules/customer { Line }
import ./rules/day { Day }
import ./ticket { JobButtons, Sizes, Wishes }
import ./words

pub view Stall(day: Day) {
  <section class="stall light" aria-label="The market stall">
    <header>
      <h2>"Day {day.number} " <small>{kitchen.job.flavor().label}</small></h2>
      <b class="clock" role="timer" aria-label="Time until closing">
        {words.time_left(day.ticks_left)}
      </b>
    </header>
    for line in Line.all { <Front day={day} line={line}/> }
    <footer><JobButtons/></footer>
    <Sizes/>
  </section>
}

// The customer at the front of a line.
view Front(day: Day, line: Line) {
  live customer = day.customer(line)

  <div class="customer">
    <div class="counter">
      <h3><small>"{@customer.portion.label} "</small>{@customer.order.title}</h3>
      <b class="price">{@customer.price()}</b>
      <span class="wait" role="timer" aria-label="Time until they leave">
        {words.time_left(day.turn(line).ticks_left)}
      </span>
    </div>
    <Wishes wishes={@customer.wishes()}/>
  </div>
}
