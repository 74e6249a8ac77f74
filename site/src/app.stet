import ./gauges { Ledger, Thermometer }
import ./kitchen
import ./stage { DipButton, Stage }
import ./ticket { Ticket }

// Space dips wherever the focus is, so that it still works after a click on some other button.
// Enter presses those.
fn press_key(event: KeyEvent) {
  if event.key != " " { return }
  event.prevent_default()
  kitchen.hold(:key(event.key))
}

fn release_key(event: KeyEvent) {
  if event.key == " " and kitchen.is_held_down { event.prevent_default() }
  kitchen.let_go(:key(event.key))
}

view Page() {
  <main class="kitchen dark" on.keydown={press_key(event)} on.keyup={release_key(event)}>
    <Stage/>
    <div class="side left">
      <header class="masthead">
        <h1><small>"Dipping for "</small>"Rock Candy"</h1>
      </header>
      <Ticket/>
      <Ledger/>
    </div>
    <div class="side right">
      <section class="controls" aria-label="The stove">
        <Thermometer/>
        <DipButton/>
      </section>
    </div>
  </main>
}
