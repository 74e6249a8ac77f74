// The keys that snap and sell.
import widgets/shortcuts
import ./kitchen
import ./market
import ./rules/customer { Line }

type Shortcut = snap | sell(Line)

live sell_keys = Line.all.map(line => {
  shortcuts.Command { id: Shortcut.sell(line), label: "Sell", keys: "{line.number()}" }
})

live commands = [shortcuts.Command { id: Shortcut.snap, label: "Snap", keys: "x" }]
  + if market.day is none { [] } else { @sell_keys }

var listener = shortcuts.Listener()

pub fn hear_key(event: KeyEvent) {
  match @listener.press(event, @commands) {
    some(:snap) => if not event.repeat { kitchen.snap() }
    some(:sell(line)) => kitchen.sell(line)
    none => {}
  }
}
