// The market, every order with the most stars that it has earned, and the flavors for free play.
import icons { Icon }
import ./modal { Modal }
import ./rules/customer { last_day, read_day_number }
import ./rules/order { Flavor, Order, most_stars }
import ./saved
import ./shop
import ./stars { StarRow }
import ./stove
import ./words

pub view OrderBook() {
  <Modal class="book" aria-label="Order book">
    <header>
      <h2>
        "Order book "
        <small>"{saved.progress.total_stars()} of {most_stars * Order.all.size} stars"</small>
      </h2>
      <button class="ghost icon" aria-label="Close" on.click={shop.close()}>
        <Icon name={icons.x}/>
      </button>
    </header>
    <MarketOffer/>
    <ol>
      for order in Order.all { <li><OrderButton order={order}/></li> }
    </ol>
    <h3>"Or make whatever you like"</h3>
    <div class="flavors">
      for flavor in Flavor.all {
        <button class="small" on.click={shop.choose(:job(:free(flavor)))}>
          <Swatch flavor={flavor}/>{flavor.label}
        </button>
      }
    </div>
  </Modal>
}

view MarketOffer() {
  var typed = ""
  var is_refused = false

  fn submit() {
    number = read_day_number(@typed)
    @is_refused = number is none and not @typed.is_blank()
    if not @is_refused { shop.choose(:market(number)) }
  }

  <form class="market" on.submit={submit()}>
    <p>
      "Sell all that you can in four minutes. "
      <small class="best">{words.best_takings(saved.best_takings)}</small>
    </p>
    <input
      aria-label="Day number"
      aria-invalid={@is_refused}
      placeholder="Any day"
      inputmode="numeric"
      autocomplete="off"
      value={edit @typed}
      on.input={@is_refused = false}
    />
    <button class="primary"><Icon name={icons.store}/>"Market day"</button>
    if @is_refused {
      <p role="alert">"Type a whole number from 1 to {last_day}, or leave it blank for any day."</p>
    }
  </form>
}

view OrderButton(order: Order) {
  <button
    class="plain order"
    aria-current={stove.job == :order(order)}
    on.click={shop.choose(:job(:order(order)))}
  >
    <Swatch flavor={order.flavor}/>
    <span class="name"><b>{order.title}</b> <small>{words.who_ordered(order)}</small></span>
    <StarRow stars={saved.progress.stars_of(order)}/>
  </button>
}

view Swatch(flavor: Flavor) {
  <i class="swatch" style.background-color="hsl({flavor.hue} 88% 62%)"></i>
}
