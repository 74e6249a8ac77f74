// How a market day went, which is shown at 0:00.
import icons { Icon }
import ./coins { Coins }
import ./modal { SuddenModal }
import ./rules/day { Day, Sale }
import ./rules/score { Medal, medal_for }
import ./saved
import ./shop
import ./words

const time_to_notice = 2s

// It opens in the middle of play, so the focus starts where a late Space can't press anything, and
// its buttons stay off while a press may still be meant as a dip.
pub view Summary(day: Day) {
  var is_ready = false

  task get_ready {
    await sleep(time_to_notice)
    @is_ready = true
  }

  <SuddenModal class="summary" aria-label="The day's summary">
    <header>
      <h2 tabindex="-1" autofocus>"Day {day.number} has closed"</h2>
      <LateButton class="ghost icon" aria-label="Close" is_on={@is_ready} on.press={shop.close()}>
        <Icon name={icons.x}/>
      </LateButton>
    </header>
    <div class="receipt">
      <ol aria-label="Sales">
        for sale in day.sales key sale.string { <SaleRow sale={sale}/> }
      </ol>
      if day.sales.is_empty() { <p>"Nothing was sold."</p> }
      <p class="total">"Takings " <Coins count={day.takings()}/></p>
    </div>
    <div class="verdict">
      <Award takings={day.takings()}/>
      <p class="unserved">"{day.unserved.with_noun("customer", "customers")} left unserved."</p>
      <p>{words.best_takings(saved.best_takings)}</p>
    </div>
    <footer>
      <LateButton class="primary" is_on={@is_ready} on.press={shop.choose(:market(day.number))}>
        "Same day again"
      </LateButton>
      <LateButton is_on={@is_ready} on.press={shop.choose(:market(none))}>"New day"</LateButton>
    </footer>
  </SuddenModal>
}

// A browser clicks a button that's on when the pointer lifts, even if it was off when that came
// down. A key's click has no count, and needs no such care, since a button that's off can't have
// the focus.
view LateButton(is_on: Bool, on.press, children: view(), ...button) {
  var was_on_when_pressed = false

  <button
    ...
    disabled={not is_on}
    on.pointerdown={@was_on_when_pressed = is_on}
    on.click={if @was_on_when_pressed or event.click_count == 0 { on.press() }}
  >
    children()
  </button>
}

view SaleRow(sale: Sale) {
  <li>
    <span>
      "{sale.customer.portion.label} {sale.customer.order.title} "
      if sale.coins > sale.customer.price() { <small>"with tip "</small> }
    </span>
    <Coins count={sale.coins}/>
  </li>
}

view Award(takings: Int) {
  live medal = medal_for(takings)

  <p class="medal" data-medal={@medal?.name}>
    <Icon name={icons.medal}/>
    if @medal is some(won) { "{won.label} medal" } else { "No medal" }
  </p>
  if Medal.all.first_where(other => takings < other.least) is some(next) {
    <p class="next">"{next.label} is from {words.coins(next.least)}."</p>
  }
}
