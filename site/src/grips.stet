// What's holding the string down. It stays down until the last finger or key lets go.
import ./market
import ./sound

// A key goes by its code, since there may be two Enters.
pub type Grip = pointer(Int) | key(Text)

var grips = Set<Grip>()

pub live is_held_down = not @grips.is_empty()

pub fn hold(grip: Grip) {
  sound.wake()
  @grips.add(grip)

  // This isn't left to the next tick, which a very short press doesn't last until.
  market.start_clocks()
}

pub fn let_go(grip: Grip) {
  if @grips.has(grip) { sound.wake() }
  @grips.swap_remove(grip)
}

pub fn let_go_of_all() { @grips = Set<Grip>() }

// A key or a button that's let go in another window is never reported.
task let_go_on_leaving {
  loop {
    await Window.wait_for(["blur"])
    let_go_of_all()
  }
}
