// The picture of the kitchen. Pressing on it dips the string.
import browser
import ./dipping
import ./picture/pen { keep_painted }
import ./picture/room
import ./picture/scene
import ./saved
import ./stove

// The room has a canvas of its own, since it doesn't have to be painted in every frame.
fn paint_room(canvas: HTMLCanvasElement) { keep_painted(canvas, pen => room.draw_room(pen)) }

fn animate(canvas: HTMLCanvasElement) {
  pen = canvas.get_context("2d") else return
  loop {
    _ = await Window.next_frame()
    look = scene.Look { hue: stove.job.flavor().hue, shows_grains: saved.settings.shows_grains }
    scene.draw_scene(pen, stove.batch, stove.motion, look)
  }
}

// The empty handler for moves makes the picture follow a pointer that slides off it.
pub view Stage() {
  <canvas class="room" aria-hidden="true" on.mount={paint_room(element)}></canvas>
  <canvas
    class="stage"
    role="img"
    aria-label="A string {if stove.batch.is_dipped() { "in" } else { "over" }} a pot of syrup"
    on.mount={await animate(element)}
    on.pointerdown={dipping.press(event)}
    on.pointermove={}
    on.pointerup={dipping.release(event)}
    on.pointercancel={dipping.release(event)}
    on.contextmenu.prevent={}
  ></canvas>
}
