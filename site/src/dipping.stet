// Every way to hold the string down: Space anywhere, Enter on the dip button, and the mouse or a
// finger on that button or the picture.
import browser
import icons { Icon }
import ./grips

pub fn press(event: PointerEvent) {
  if event.button == 0 { grips.hold(:pointer(event.id)) }
}

pub fn release(event: PointerEvent) { grips.let_go(:pointer(event.id)) }

// Space dips wherever the focus is, so that it still works after a click on some other button.
// Enter presses those.
pub fn hear_space(event: KeyEvent) {
  if event.key != " " { return }
  event.prevent_default()
  grips.hold(:key(event.code))
}

// A key comes up wherever the focus has gone, which may be a notice that's outside the game's
// markup.
pub fn hear_keys_come_up() {
  window.on_keyup(event => {
    if event.key == " " and grips.is_held_down { event.prevent_default() }
    grips.let_go(:key(event.code))
  }, capture: true)
}

// The empty handler for moves makes it follow a pointer that slides off it.
pub view DipButton() {
  <button
    id="dip"
    class="dip"
    aria-label="Hold to dip"
    aria-pressed={grips.is_held_down}
    on.pointerdown={press(event)}
    on.pointermove={}
    on.pointerup={release(event)}
    on.pointercancel={release(event)}
    on.contextmenu.prevent={}
    on.keydown.enter.prevent={grips.hold(:key(event.code))}
  >
    <Icon name={icons.arrow_down_to_line}/>
    "Hold to dip"
    <kbd>"Space"</kbd>
  </button>
}
