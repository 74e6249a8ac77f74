// One stick, held up to the light.
import browser
import ./modal { Modal }
import ./picture/portrait
import ./rules/stick { Stick }
import ./rules/texture { dropped_only_tiny }
import ./stars { StarRow }
import ./words

// The children are its buttons.
pub view Showcase(stick: Stick, children: view()) {
  <Modal class="showcase" aria-label={stick.title()}>
    <canvas
      role="img"
      aria-label="The candy"
      on.mount={await portrait.sparkle(element, stick.gems, stick.flavor.hue)}
    ></canvas>
    <div class="details">
      <h2>{stick.title()}</h2>
      <Verdict stick={stick}/>
      if stick.receipt is some(receipt) {
        <p class="sold">"Sold on market day {receipt.day} for {words.coins(receipt.coins)}."</p>
      }
      <dl>
        <div><dt>"Grains"</dt><dd>{stick.grains().with_commas()}</dd></div>
        <div><dt>"Crystals"</dt><dd>{stick.gems.size}</dd></div>
        <div><dt>"Biggest"</dt><dd>{stick.biggest().with_commas()}</dd></div>
        <div><dt>"Time"</dt><dd>{words.minutes_and_seconds(stick.seconds)}</dd></div>
      </dl>
      <footer>children()</footer>
    </div>
  </Modal>
}

view Verdict(stick: Stick) {
  order = stick.order else return

  <StarRow stars={stick.stars}/>
  <blockquote>"“{words.thanks_for(order)}” " <cite>{words.customer_of(order)}</cite></blockquote>
  <ul>
    <li>"Filled the order"</li>
    <li class.missed={not order.is_in_time(stick.seconds)}>
      "Done within {words.minutes_and_seconds(order.par)}"
    </li>
    <li class.missed={not dropped_only_tiny(stick.worst_drop)}>"Dropped only tiny ones"</li>
  </ul>
}
