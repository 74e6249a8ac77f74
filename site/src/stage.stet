// The picture of the kitchen, and the button under it. Pressing on either dips the string.
import browser
import icons { Icon }
import ./grips
import ./picture/pen { keep_painted }
import ./picture/room
import ./picture/scene
import ./saved
import ./stove

fn press(event: PointerEvent) {
  if event.button == 0 { grips.hold(:pointer(event.id)) }
}

fn release(event: PointerEvent) { grips.let_go(:pointer(event.id)) }

// The room has a canvas of its own, since it doesn't have to be painted in every frame.
fn paint_room(canvas: HTMLCanvasElement) { keep_painted(canvas, pen => room.draw_room(pen)) }

fn animate(canvas: HTMLCanvasElement) {
  pen = canvas.get_context("2d") else return
  loop {
    _ = await Window.next_frame()
    look = scene.Look { hue: stove.job.flavor().hue, shows_grains: saved.settings.shows_grains }
    scene.draw_scene(pen, stove.batch, stove.motion, look)
  }
}

// The empty handlers for moves make each element follow a pointer that slides off it.
pub view Stage() {
  <canvas class="room" aria-hidden="true" on.mount={paint_room(element)}></canvas>
  <canvas
    class="stage"
    role="img"
    aria-label="A string {if stove.batch.is_dipped() { "in" } else { "over" }} a pot of syrup"
    on.mount={await animate(element)}
    on.pointerdown={press(event)}
    on.pointermove={}
    on.pointerup={release(event)}
    on.pointercancel={release(event)}
    on.contextmenu.prevent={}
  ></canvas>
}

pub view DipButton() {
  <button
    id="dip"
    class="dip"
    aria-label="Hold to dip"
    aria-pressed={grips.is_held_down}
    on.pointerdown={press(event)}
    on.pointermove={}
    on.pointerup={release(event)}
    on.pointercancel={release(event)}
    on.contextmenu.prevent={}
    on.keydown.enter.prevent={grips.hold(:key(event.code))}
  >
    <Icon name={icons.arrow_down_to_line}/>
    "Hold to dip"
    <kbd>"Space"</kbd>
  </button>
}
