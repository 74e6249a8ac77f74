// How a market day went, which is shown at 0:00.
import icons { Icon }
import ./coins { Coins }
import ./modal { SuddenModal }
import ./rules/day { Day, Sale }
import ./rules/score { Medal, medal_for }
import ./saved
import ./shop
import ./words

// It opens in the middle of play, so the focus starts where a late Space can't press anything.
pub view Summary(day: Day) {
  <SuddenModal class="summary" aria-label="The day's summary">
    <header>
      <h2 tabindex="-1" autofocus>"Day {day.number} has closed"</h2>
      <button class="ghost icon" aria-label="Close" on.click={shop.close()}>
        <Icon name={icons.x}/>
      </button>
    </header>
    <div class="receipt">
      <ol aria-label="Sales">
        for sale in day.sales key sale.string { <SaleRow sale={sale}/> }
      </ol>
      if day.sales.is_empty() { <p>"Nothing was sold."</p> }
      <p class="total">"Takings " <Coins count={day.takings()}/></p>
    </div>
    <div class="verdict">
      <Award takings={day.takings()}/>
      <p class="unserved">"{day.unserved.with_noun("customer", "customers")} left unserved."</p>
      <p>{words.best_takings(saved.best)}</p>
    </div>
    <footer>
      <button class="primary" on.click={shop.choose(:market(day.number))}>"Same day again"</button>
      <button on.click={shop.choose(:market(none))}>"New day"</button>
    </footer>
  </SuddenModal>
}

view SaleRow(sale: Sale) {
  <li>
    <span>
      "{sale.customer.portion.label} {sale.customer.order.title} "
      if sale.coins > sale.customer.price() { <small>"with tip "</small> }
    </span>
    <Coins count={sale.coins}/>
  </li>
}

view Award(takings: Int) {
  live medal = medal_for(takings)

  <p class="medal" data-medal={@medal?.name}>
    <Icon name={icons.medal}/>
    if @medal is some(won) { "{won.label} medal" } else { "No medal" }
  </p>
  if Medal.all.first_where(other => takings < other.least) is some(next) {
    <p class="next">"{next.label} is from {words.coins(next.least)}."</p>
  }
}
