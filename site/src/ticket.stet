// The order that's being filled, and how close the string is to it.
import browser
import icons { Icon }
import ./job_buttons { JobButtons }
import ./picture/portrait
import ./rules/order { Flavor, Order, wishes_of }
import ./rules/recipe { Cook }
import ./rules/texture { dropped_only_tiny }
import ./shop
import ./stove
import ./wishes { Measures, Sizes, Wishes }
import ./words

const sample_ticks_a_frame = 5

// The sample is real candy, which grows in time-lapse when its ticket comes up.
fn grow_sample(canvas: HTMLCanvasElement, order: Order) {
  pen = canvas.get_context("2d") else return
  var cook = Cook(order)
  while not cook.is_done() {
    now = await Window.next_frame()
    for _ in 0..sample_ticks_a_frame { cook.work() }
    portrait.draw_portrait(pen, cook.batch.gems(), order.flavor.hue, now / 1000.0)
  }

  await portrait.sparkle(canvas, cook.batch.gems(), order.flavor.hue)
}

pub view Ticket() {
  <section class="ticket light" aria-label="The order">
    match stove.job {
      :order(order) => <Request key={order} order={order}/>
      :free(flavor) => <FreePlay flavor={flavor}/>
    }
    <Buttons/>
  </section>
}

view Buttons() {
  live is_free = stove.job is :free(_)

  <footer>
    <button
      class.primary={stove.is_filled or (@is_free and stove.has_candy)}
      disabled={not stove.has_candy}
      on.click={shop.shelve()}
    >
      if stove.is_filled {
        "Serve it"
      } else if @is_free {
        "Shelve it"
      } else {
        "Shelve it unfinished"
      }
    </button>
    <JobButtons/>
  </footer>
}

view FreePlay(flavor: Flavor) {
  <header>
    <div>
      <small>"Free play"</small>
      <h2>"{flavor.label} special"</h2>
      <blockquote>"Nobody is waiting for this one. Make it any way you like."</blockquote>
    </div>
  </header>
  <Measures/>
  <Sizes class="small-print"/>
}

view Request(order: Order) {
  <header>
    <div>
      <small>"Order {Int(order) + 1} of {Order.all.size} · {order.flavor.label}"</small>
      <h2>{order.title}</h2>
      <blockquote>"“{words.request_of(order)}”" <cite>{words.who_ordered(order)}</cite></blockquote>
    </div>
    <canvas role="img" aria-label="A sample" on.mount={await grow_sample(element, order)}></canvas>
  </header>
  <Wishes wishes={wishes_of(order)}/>
  <Sizes class="small-print"/>
  <p class="tip"><Icon name={icons.lightbulb}/>{words.tip_for(order)}</p>
  <ul class="bonuses" aria-label="Extra stars">
    <li class.lost={not order.is_in_time(stove.batch.seconds())}>
      "★ Time {words.minutes_and_seconds(stove.batch.seconds())} of {words.minutes_and_seconds(order.par)}"
    </li>
    <li class.lost={not dropped_only_tiny(stove.batch.worst_drop)}>"★ Drop only tiny ones"</li>
  </ul>
}
