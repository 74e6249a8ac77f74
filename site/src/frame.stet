// The page's frame, which puts its parts together.
import widgets/dialog
import widgets/toasts
import widgets/tooltips
import ./dipping { DipButton }
import ./gauges { Ledger, Thermometer }
import ./hotkeys
import ./market
import ./order_book { OrderBook }
import ./shelf { Shelf }
import ./shop
import ./showcase { ServedStick, ShelvedStick }
import ./stage { Stage }
import ./stall { Stall }
import ./summary { Summary }
import ./ticket { Ticket }
import ./toggles { Toggles }

pub view Frame() {
  <main
    class="kitchen dark"
    on.keydown={
      hotkeys.hear_key(event)
      dipping.hear_space(event)
    }
    on.mount={dipping.hear_keys_come_up()}
  >
    <Stage/>
    <div class="side left">
      <header class="masthead">
        <h1><small>"Dipping for "</small>"Rock Candy"</h1>
        <Toggles/>
      </header>
      if market.day is some(day) { <Stall day={day}/> } else { <Ticket/> }
      <Ledger/>
    </div>
    <div class="side right">
      <Shelf/>
      <section class="controls" aria-label="The stove">
        <Thermometer/>
        <DipButton/>
      </section>
    </div>
    <OpenDialog/>
    <dialog.ConfirmDialog/>
    <toasts.ToastList/>
    <tooltips.Tooltips/>
  </main>
}

view OpenDialog() {
  shown = shop.dialog else return

  match shown {
    :order_book => <OrderBook/>
    :summary(day) => <Summary day={day}/>
    :served(stick) => <ServedStick stick={stick}/>
    :inspecting(key, stick) => <ShelvedStick shelf_key={key} stick={stick}/>
  }
}
