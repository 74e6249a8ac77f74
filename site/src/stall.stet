// The market stall, which stands in the ticket's place for a day.
import ./coins { Coins }
import ./kitchen
import ./rules/customer { Line }
import ./rules/day { Day }
import ./rules/texture { tiny_below }
import ./ticket { JobButtons, Sizes, Wishes }
import ./words

pub view Stall(day: Day) {
  <section class="stall light" aria-label="The market stall">
    <header>
      <h2>"Day {day.number} " <small>{kitchen.job.flavor().label}</small></h2>
      <b class="clock" role="timer" aria-label="Time until closing">
        {words.time_left(day.ticks_left)}
      </b>
      <span class="takings" role="status" aria-label="Takings"><Coins count={day.takings()}/></span>
    </header>
    for line in Line.all { <Front day={day} line={line}/> }
    <footer>
      <small class="bonus" class.lost={kitchen.batch.worst_drop >= tiny_below}>
        "Drop only tiny ones for a tip"
      </small>
      <JobButtons/>
    </footer>
    <Sizes/>
  </section>
}

// The customer at the front of a line.
view Front(day: Day, line: Line) {
  live customer = day.customer(line)

  <div class="customer">
    <div class="counter">
      <h3><small>"{@customer.portion.label} "</small>{@customer.order.title}</h3>
      <span class="price"><Coins count={@customer.price()}/></span>
      <span class="wait" role="timer" aria-label="Time until they leave">
        {words.time_left(day.turn(line).ticks_left)}
      </span>
      <button
        class="sell"
        aria-label="Sell to line {line.number()}"
        aria-keyshortcuts="{line.number()}"
        disabled={not kitchen.buyers.has(line)}
        on.click={kitchen.sell(line)}
      >
        "Sell" <kbd>{line.number()}</kbd>
      </button>
    </div>
    <Wishes wishes={@customer.wishes()}/>
  </div>
}
