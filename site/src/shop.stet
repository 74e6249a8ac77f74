// What the shop keeps between visits, and the dialog that's open.
import page
import storage
import widgets/toasts
import ./kitchen
import ./rules/stick { Stick }

pub type Dialog = served(Stick) | inspecting(key: Text, stick: Stick)

pub var dialog: Dialog? = none

live saved_sticks = storage.records<Stick>("sticks")

// The newest is first.
pub live shelf =
  @saved_sticks.all.map((key, stick) => (key, stick)).sorted_by(((_, stick)) => -stick.made_at.ms())

pub fn open(dialog: Dialog) {
  @dialog = dialog
  kitchen.pause()
}

pub fn close() {
  @dialog = none
  kitchen.resume()
}

// Moves the string's candy to the shelf, and hangs a new string.
pub fn shelve() {
  stick = Stick.of(kitchen.batch, kitchen.order, kitchen.order.flavor, Clock.now())
  @saved_sticks.set(page.uuid(), stick)
  kitchen.start(kitchen.order)
  open(:served(stick))
}

pub action eat(key: Text, stick: Stick) {
  overlap if running

  @saved_sticks.remove(key)
  close()
  if await toasts.show_with_button("Crunch. You ate the {stick.title()}.", "Undo") {
    @saved_sticks.set(key, stick)
  }
}
