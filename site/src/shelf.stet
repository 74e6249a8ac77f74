// The sticks that have been made, each in its jar.
import browser
import ./coins { Coins }
import ./picture/pen { keep_painted }
import ./picture/portrait
import ./rules/stick { Stick }
import ./saved
import ./shop
import ./stars { StarRow }

pub view Shelf() {
  <section class="shelf" aria-label="Your shelf">
    <h2>"Your shelf " <small>{saved.sticks.size.with_noun("stick", "sticks")}</small></h2>
    <ul tabindex="-1">
      for (key, stick) in saved.sticks key key {
        <li><Jar stick={stick} on.open={shop.open(:inspecting(key, stick))}/></li>
      }
    </ul>
    if saved.sticks.is_empty() { <p>"Every stick that you finish is kept here."</p> }
  </section>
}

// A jar is a still picture, and its style sheet adds the twinkle.
fn paint(canvas: HTMLCanvasElement, stick: Stick) {
  (gems, hue) = (stick.gems, stick.flavor.hue)
  keep_painted(canvas, pen => portrait.draw_portrait(pen, gems, hue, 0.0))
}

view Jar(stick: Stick, on.open) {
  <button
    class="plain jar"
    aria-label={stick.title()}
    data-tip={stick.title()}
    on.click={on.open()}
  >
    <canvas on.mount={paint(element, stick)}></canvas>
    if stick.stars > 0 { <StarRow stars={stick.stars}/> }
    if stick.receipt is some(receipt) {
      <span class="sold"><span>"Day {receipt.day} "</span><Coins count={receipt.coins}/></span>
    }
  </button>
}
