import browser
import widgets/dialog
import widgets/shortcuts
import widgets/toasts
import widgets/tooltips
import ./gauges { Ledger, Thermometer }
import ./grips
import ./kitchen
import ./market
import ./order_book { OrderBook }
import ./rules/customer { Line }
import ./rules/order { most_stars }
import ./shelf { Shelf }
import ./shop
import ./showcase { Showcase }
import ./sound
import ./speaker { BrowserSpeaker, Speaker }
import ./stage { DipButton, Stage }
import ./stall { Stall }
import ./stove
import ./summary { Summary }
import ./ticket { Ticket }
import ./toggles { Toggles }

with Speaker = BrowserSpeaker {}

claim never uses Speaker.play except [sound.play]

// No choice of a job or of a day ends a day that has started, unless the player says so.
spec fn may_end_day() -> Bool {
  market.day_under_way returned none or dialog.confirm returned true
}

claim before shop.take_on(_) { may_end_day() }
claim before shop.go_to_market(_) { may_end_day() }

// The rest of these are the ticket's button, an Undo and 0:00, and none is in the book.
claim never uses market.end_day except [
  shop.take_on,
  shop.go_to_market,
  shop.shelve,
  shop.offer_undo,
  shop.close_market,
]

// Nor can a day be replaced without being ended.
claim never uses market.open_day except [shop.go_to_market]

type Shortcut = snap | sell(Line)

live sell_keys = Line.all.map(line => {
  shortcuts.Command { id: Shortcut.sell(line), label: "Sell", keys: "{line.number()}" }
})

live commands = [shortcuts.Command { id: Shortcut.snap, label: "Snap", keys: "x" }]
  + if market.day is none { [] } else { @sell_keys }

var listener = shortcuts.Listener()

// Space dips wherever the focus is, so that it still works after a click on some other button.
// Enter presses those.
fn press_key(event: KeyEvent) {
  match @listener.press(event, @commands) {
    some(:snap) => if not event.repeat { kitchen.snap() }
    some(:sell(line)) => kitchen.sell(line)
    none => {}
  }

  if event.key != " " { return }
  event.prevent_default()
  grips.hold(:key(event.code))
}

// A key comes up wherever the focus has gone, which may be a notice that's outside this markup.
fn hear_keys_come_up() {
  window.on_keyup(event => {
    if event.key == " " and grips.is_held_down { event.prevent_default() }
    grips.let_go(:key(event.code))
  }, capture: true)
}

view Page() {
  <main class="kitchen dark" on.keydown={press_key(event)} on.mount={hear_keys_come_up()}>
    <Stage/>
    <div class="side left">
      <header class="masthead">
        <h1><small>"Dipping for "</small>"Rock Candy"</h1>
        <Toggles/>
      </header>
      if market.day is some(day) { <Stall day={day}/> } else { <Ticket/> }
      <Ledger/>
    </div>
    <div class="side right">
      <Shelf/>
      <section class="controls" aria-label="The stove">
        <Thermometer/>
        <DipButton/>
      </section>
    </div>
    <OpenDialog/>
    <dialog.ConfirmDialog/>
    <toasts.ToastList/>
    <tooltips.Tooltips/>
  </main>
}

view OpenDialog() {
  shown = shop.dialog else return

  match shown {
    :order_book => <OrderBook/>
    :summary(day) => <Summary day={day}/>
    :served(stick) => <Showcase stick={stick}>
      <button class="primary" autofocus on.click={shop.close()}>
        if stick.order is none {
          "Back to the stove"
        } else if stove.job is :order(_) {
          "Next order"
        } else {
          "All filled! Play freely"
        }
      </button>
      if stick.order is some(order) and stick.stars < most_stars {
        <button on.click={shop.choose(:job(:order(order)))}>"Try it again"</button>
      }
    </Showcase>
    :inspecting(key, stick) => <Showcase stick={stick}>
      <button class="primary" autofocus on.click={shop.close()}>"Put it back"</button>
      <button on.click={shop.eat(key, stick)}>"Eat it"</button>
    </Showcase>
  }
}
