// The frame that each of the shop's dialogs is drawn in.
import widgets/dialog
import ./shop

// The key that was dipping the string may still be down, and mustn't press a button.
fn ignore_held_key(event: KeyEvent) {
  if event.repeat and event.key is " " | "Enter" { event.prevent_default() }
}

pub view Modal(children: view(), ...dialog) {
  <dialog.Dialog ... on.close={shop.close()} on.keydown={ignore_held_key(event)}>
    children()
  </dialog.Dialog>
}

// For one that opens unasked. It ignores a click outside, which was probably meant as a dip.
pub view SuddenModal(children: view(), ...dialog) {
  <dialog.AlertDialog ... on.close={shop.close()} on.keydown={ignore_held_key(event)}>
    children()
  </dialog.AlertDialog>
}
