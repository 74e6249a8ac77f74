// The order that's being filled, and how close the string is to it.
import browser
import icons { Icon }
import ./kitchen
import ./picture/portrait
import ./rules/order { Flavor, Measure, Order, Wish, amount_of, wishes_of }
import ./rules/recipe { Cook }
import ./rules/texture { dropped_only_tiny, large_from, tiny_below }
import ./shop
import ./stove
import ./words

const sample_ticks_a_frame = 5

// The sample is real candy, which grows in time-lapse when its ticket comes up.
fn grow_sample(canvas: HTMLCanvasElement, order: Order) {
  pen = canvas.get_context("2d") else return
  var cook = Cook(order)
  while not cook.is_done() {
    now = await Window.next_frame()
    for _ in 0..sample_ticks_a_frame { cook.work() }
    portrait.draw_portrait(pen, cook.batch.gems(), order.flavor.hue, now / 1000.0)
  }

  await portrait.sparkle(canvas, cook.batch.gems(), order.flavor.hue)
}

pub view Ticket() {
  <section class="ticket light" aria-label="The order">
    match stove.job {
      :order(order) => <Request key={order} order={order}/>
      :free(flavor) => <FreePlay flavor={flavor}/>
    }
    <Buttons/>
  </section>
}

view Buttons() {
  live is_free = stove.job is :free(_)

  <footer>
    <button
      class.primary={stove.is_filled or (@is_free and stove.has_candy)}
      disabled={not stove.has_candy}
      on.click={shop.shelve()}
    >
      if stove.is_filled {
        "Serve it"
      } else if @is_free {
        "Shelve it"
      } else {
        "Shelve it unfinished"
      }
    </button>
    <JobButtons/>
  </footer>
}

pub view JobButtons() {
  <div class="job-buttons">
    <SnapButton/>
    <button class="icon" aria-label="Start over" data-tip="Start over" on.click={shop.start_over()}>
      <Icon name={icons.rotate_ccw}/>
    </button>
    <button aria-label="Orders" on.click={shop.open(:order_book)}>
      <Icon name={icons.book_open}/><span class="wide-only">"Orders"</span>
    </button>
  </div>
}

view SnapButton() {
  <button
    class="snap"
    aria-label="Snap"
    aria-keyshortcuts="X"
    data-tip="Break off the biggest crystal. It counts as dropped, so unless it’s tiny, it costs the “Drop only tiny ones” star, or the market’s tip."
    data-tip-keys="X"
    disabled={not kitchen.can_snap}
    on.click={kitchen.snap()}
  >
    "Snap" <kbd>"X"</kbd>
  </button>
}

view FreePlay(flavor: Flavor) {
  <header>
    <div>
      <small>"Free play"</small>
      <h2>"{flavor.label} special"</h2>
      <blockquote>"Nobody is waiting for this one. Make it any way you like."</blockquote>
    </div>
  </header>
  <ul class="wishes">
    for measure in [Measure.grains, :tiny, :large, :biggest] {
      <li>{words.label_of(measure)} <b>{amount_of(measure, stove.texture).with_commas()}</b></li>
    }
  </ul>
  <Sizes/>
}

pub view Sizes() {
  <p class="sizes">"Tiny is under {tiny_below} grains. Large is {large_from} or more."</p>
}

view Request(order: Order) {
  <header>
    <div>
      <small>"Order {Int(order) + 1} of {Order.all.size} · {order.flavor.label}"</small>
      <h2>{order.title}</h2>
      <blockquote>"“{words.request_of(order)}”" <cite>{words.customer_of(order)}</cite></blockquote>
    </div>
    <canvas role="img" aria-label="A sample" on.mount={await grow_sample(element, order)}></canvas>
  </header>
  <Wishes wishes={wishes_of(order)}/>
  <Sizes/>
  <p class="tip"><Icon name={icons.lightbulb}/>{words.tip_for(order)}</p>
  <ul class="bonuses" aria-label="Extra stars">
    <li class.lost={not order.is_in_time(stove.batch.seconds())}>
      "★ Time {words.minutes_and_seconds(stove.batch.seconds())} of {words.minutes_and_seconds(order.par)}"
    </li>
    <li class.lost={not dropped_only_tiny(stove.batch.worst_drop)}>"★ Drop only tiny ones"</li>
  </ul>
}

pub view Wishes(wishes: List<Wish>) {
  <ul class="wishes">
    for i, wish in wishes key i { <WishRow wish={wish}/> }
  </ul>
}

view WishRow(wish: Wish) {
  live is_met = wish.is_met(stove.texture)

  <li class.met={@is_met}>
    <span class="mark" role="img" aria-label={if @is_met { "Met" } else { "Not met" }}>
      <Icon name={if @is_met { icons.circle_check } else { icons.circle_dashed }}/>
    </span>
    <span>{words.label_of(wish.measure())} " " <small>{words.target_of(wish)}</small></span>
    <b>{words.progress_of(wish, stove.texture)}</b>
  </li>
}
