// The market stall, which stands in the ticket's place for a day.
import ./coins { Coins }
import ./face { Face, Mood }
import ./job_buttons { JobButtons }
import ./kitchen
import ./market
import ./rules/batch { ticks_a_second }
import ./rules/customer { Line }
import ./rules/day { Day }
import ./rules/texture { dropped_only_tiny }
import ./stove
import ./wishes { Sizes, Wishes }
import ./words

const last_moments = 10 * ticks_a_second

pub view Stall(day: Day) {
  // A phone only has room for one customer's wishes.
  var chosen = Line.first

  <section class="stall light" aria-label="The market stall">
    <header>
      <h2>"Day {day.number} " <small>{stove.job.flavor().label}</small></h2>
      <b
        class="clock"
        class.urgent={day.ticks_left <= last_moments}
        role="timer"
        aria-label="Time until closing"
      >
        {words.time_left(day.ticks_left)}
      </b>
      <Till day={day}/>
    </header>
    for line in Line.all {
      <Front day={day} line={line} is_chosen={line == @chosen} on.choose={@chosen = line}/>
    }
    <footer>
      <small class="bonus" class.lost={not dropped_only_tiny(stove.batch.worst_drop)}>
        "Drop only tiny ones for a tip"
      </small>
      <JobButtons is_compact/>
    </footer>
    <Sizes class="small-print"/>
  </section>
}

// Each sale draws it afresh, which sets it ringing.
view Till(day: Day) {
  <div class="takings" role="status" aria-label="Takings">
    <span key={day.sales.size} class="till" class.ringing={not day.sales.is_empty()}>
      <Coins count={day.takings()}/>
      if day.sales.last() is some(sale) {
        <span class="paid" aria-hidden="true">"+{sale.coins}"</span>
      }
    </span>
  </div>
}

// The customer at the front of a line. A tap makes no click while another finger is holding the
// string down, so its buttons also act when a finger lifts.
view Front(day: Day, line: Line, is_chosen: Bool, on.choose) {
  live turn = day.turn(line)
  live customer = day.customer(line)
  live would_buy = market.buyers.has(line)
  live is_leaving = @turn.ticks_left <= last_moments
  live mood = if @would_buy { Mood.delighted } else if @is_leaving { :impatient } else { :hopeful }

  <div class="customer" class.chosen={is_chosen}>
    <div class="counter">
      <button
        class="plain choose"
        aria-label="Show the wishes of line {line.number()}"
        aria-pressed={is_chosen}
        on.click={on.choose()}
        on.pointerup={if event.touch { on.choose() }}
      ></button>
      <span key={@turn.place} class="portrait"><Face looks={@customer.looks} mood={@mood}/></span>
      <h3><small>"{@customer.portion.label} "</small>{@customer.order.title}</h3>
      <span class="price"><Coins count={@customer.price()}/></span>
      <span class="wait" class.urgent={@is_leaving} role="timer" aria-label="Time until they leave">
        {words.time_left(@turn.ticks_left)}
      </span>
      <button
        class="sell"
        aria-label="Sell to line {line.number()}"
        aria-keyshortcuts="{line.number()}"
        disabled={not @would_buy}
        on.click={kitchen.sell(line)}
        on.pointerup={if event.touch { kitchen.sell(line) }}
      >
        "Sell" <kbd>{line.number()}</kbd>
      </button>
    </div>
    <div class="wants"><Wishes wishes={@customer.wishes()} is_compact/></div>
  </div>
}
