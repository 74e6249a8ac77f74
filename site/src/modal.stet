// The frame that each of the shop's dialogs is drawn in.
import browser
import widgets/dialog
import ./shop

// The key that was dipping the string may still be down, and mustn't press a button. This listens
// on the window, so that it covers a question that's asked over the dialog too.
fn ignore_held_keys() {
  window.on_keydown(
    event => if event.repeat and event.key is " " | "Enter" { event.prevent_default() },
    capture: true,
  )
}

pub view Modal(children: view(), ...dialog) {
  <dialog.Dialog ... on.close={shop.close()} on.mount={ignore_held_keys()}>
    children()
  </dialog.Dialog>
}

// For one that opens unasked. It ignores a click outside, which was probably meant as a dip.
pub view SuddenModal(children: view(), ...dialog) {
  <dialog.AlertDialog ... on.close={shop.close()} on.mount={ignore_held_keys()}>
    children()
  </dialog.AlertDialog>
}
